// Finds the subtrees that mean the same thing once each let's name is read as its value.
import ./holders { Holders }
import ./knowing { see_past_lets }
import ./tree { Tree }
import ./tree_facts { find_owners, written_costs }

// Two nodes with the same class mean the same thing, if the names that operators bind for one are
// in scope at the other. Each piece of work with effects has a class of its own.
pub data Insight {
  classes: List<Int>,
  held: List<Int>,  // For each let's binder, the class that its name is read as.
  // With `:past_lets`, whether each node is sure to have been worked out already.
  is_known: List<Bool> = [],
}

// How lets and their names are read.
pub type Reading =
  | as_written
  // The same, except that the package's own names stand only for themselves. Otherwise a search
  // could take the uses of a name that it had just made, and give them to another.
  | for_search
  // Those whose value an outer let holds are left out, as they will be once they're aliases. And a
  // name of the user's whose value is a let is read as that let's body.
  | left_out
  // All are left out that can't fail, as knowing.stet has it.
  | past_lets

// As in meaning.stet, a variable that an operator binds is known by that operator's height. Here
// only operators that bind count toward a height, so it's the same whichever work has names.
pub type Shape =
  | free(Int)
  | bound(Int, Int)
  | effect(Int)
  | let(List<Int>)
  | apply(Int, Int, List<Int>)

pub fn see_through(tree: Tree, reading: Reading) -> Insight {
  if reading == :past_lets { return see_past_lets(tree) }

  order = tree.finishing_order()
  heights = find_heights(tree, order)
  owners = find_owners(tree)

  var numbers = Map<Shape, ()>(), classes = List.filled(order.size, 0)
  var held = List.filled(owners.size, 0)
  var holders = Holders()
  var needless = Set<Int>()  // The lets that are left out.
  for at in order {
    node = tree.nodes[at]
    parts = tree.children(at).map(child => classes[child])
    classes[at] = match node.label {
      _ if node.behavior == :has_effects => numbers.position_or_insert(:effect(at), ())
      :variable(binder) => match owners[binder] {
        none => numbers.position_or_insert(:free(binder), ())
        some(owner) if tree.nodes[owner].label is :apply(_, first) =>
          numbers.position_or_insert(:bound(heights[owner], binder - first), ())
        some(_) => held[binder]
      }
      :let(_) if needless.has(at) => parts[1]
      :let(_) => numbers.position_or_insert(:let(parts), ())
      :apply(operator, _) => numbers.position_or_insert(:apply(operator, heights[at], parts), ())
    }

    binder = tree.holder(at) else continue
    is_opaque = reading == :for_search and tree.symbols.is_new(binder)
    held[binder] = if is_opaque {
      numbers.position_or_insert(:free(binder), ())
    } else {
      classes[at]
    }

    if reading != :left_out or node.behavior == :has_effects { continue }

    if holders.name_for(classes[at], at) is not none { needless.add(node.parent) }
    if not tree.symbols.is_new(binder) { held[binder] = classes[tree.innermost_body(at)] }
    for class in [classes[at], held[binder]] { holders.note(class, tree, node.parent) }
  }

  Insight { classes, held }
}

fn find_heights(tree: Tree, order: [Int]) -> List<Int> {
  var heights = List.filled(order.size, 0), held = List.filled(tree.symbols.names.size, 0)
  for at in order {
    node = tree.nodes[at]
    if node.label is :variable(binder) { heights[at] = held[binder] }
    if node.label is :apply(_, _) and tree.symbols.name_count(node.label) > 0 { heights[at] += 1 }
    if tree.holder(at) is some(binder) { held[binder] = heights[at] }
    heights[node.parent] = max(heights[node.parent], heights[at])
  }

  heights
}

// Returns classes for the search. Its copies have to cost the same as they're written, or it would
// count savings that aren't there. A variable is a copy of nothing.
pub fn classes_at_equal_cost(tree: Tree) -> List<Int> {
  costs = written_costs(tree)
  var numbers = Map<(Int, Int), ()>(), classes = see_through(tree, :for_search).classes
  for at, node in tree.nodes {
    classes[at] = if node.label is :variable(_) {
      -1 - at
    } else {
      numbers.position_or_insert((classes[at], costs[at]), ())
    }
  }

  classes
}
