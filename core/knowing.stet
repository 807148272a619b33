// Finds the copies of the user's names that differ from their values in the lets inside them.
//
// A let can be left out wherever it can't fail: in the value of a name, which has been worked out
// already, or if its own value is harmless or is sure to have been worked out earlier. Reading lets
// like that follows a whole chain at once, where moving them would take a round for each link.
import ./seeing { Insight, Shape }
import ./tree { Tree }
import ./tree_facts { find_owners }

// Work at this node has given a value, whenever a later node before `end` is reached.
data Known { node: Int, end: Int }

pub fn see_past_lets(tree: Tree) -> Insight {
  order = tree.finishing_order()
  heights = find_heights(tree, order)
  owners = find_owners(tree)
  sure_ends = find_sure_ends(tree)

  var numbers = Map<Shape, ()>(), classes = List.filled(order.size, 0)
  var results = List.filled(order.size, 0)  // Each node's class, given that it hasn't failed.
  var held = List.filled(owners.size, 0), is_left_out = List.filled(order.size, false)
  var known = Map<Int, Known>()  // By class.
  var is_known = List.filled(order.size, false)
  for at in order {
    node = tree.nodes[at]
    children = tree.children(at)
    parts = children.map(child => classes[child])

    // A let that's left out changes the height of what's around it, so only a binder's counts.
    height = if tree.symbols.name_count(node.label) > 0 { heights[at] } else { 0 }
    classes[at] = match node.label {
      _ if node.behavior == :has_effects => numbers.position_or_insert(:effect(at), ())
      :variable(binder) => match owners[binder] {
        none => numbers.position_or_insert(:free(binder), ())
        some(owner) if tree.nodes[owner].label is :apply(_, first) =>
          numbers.position_or_insert(:bound(heights[owner], binder - first), ())
        some(_) => held[binder]
      }
      :let(_) if is_left_out[at] => parts[1]
      :let(_) => numbers.position_or_insert(:let(parts), ())
      :apply(operator, _) => numbers.position_or_insert(:apply(operator, height, parts), ())
    }

    results[at] = match node.label {
      :let(_) if node.behavior != :has_effects => results[children[1]]
      :apply(operator, _) if node.behavior != :has_effects => {
        given =
          children.map(child => if is_sure(tree, child) { results[child] } else { classes[child] })
        numbers.position_or_insert(:apply(operator, height, given), ())
      }
      else => classes[at]
    }

    is_known[at] = known.get(classes[at]) is some(earlier) and earlier.node < at < earlier.end
    if tree.holder(at) is some(binder) {
      held[binder] = results[at]
      is_left_out[node.parent] = node.behavior == :harmless or is_known[at]
    }

    latest = Known { node: at, end: sure_ends[at] }
    for class in [classes[at], results[at]] {
      edit longest = known.get_or_insert(class, latest)
      if longest.end < latest.end { longest = latest }
    }
  }

  Insight { classes, held, is_known }
}

// Whether an operand runs whenever its parent does, and needs none of an operator's names.
fn is_sure(tree: Tree, at: Int) -> Bool {
  label = tree.nodes[tree.nodes[at].parent].label
  operand = tree.symbols.operand(label, tree.nodes[at].slot)
  label is :let(_) or (operand.timing == :always and operand.binds.is_empty())
}

// Returns, for each node, the end of the innermost operand around it that isn't like that.
fn find_sure_ends(tree: Tree) -> List<Int> {
  var ends = tree.nodes.map(node => node.end)
  for at in 1..ends.size {
    if is_sure(tree, at) { ends[at] = ends[tree.nodes[at].parent] }
  }

  ends
}

// An operator that binds is higher than any that's written inside it. A name counts as high as its
// value would be with no lets, so that two names for the same work are equally high.
fn find_heights(tree: Tree, order: [Int]) -> List<Int> {
  var heights = List.filled(order.size, 0), without_lets = List.filled(order.size, 0)
  var held = List.filled(tree.symbols.names.size, 0)
  for at in order {
    node = tree.nodes[at]
    if node.label is :variable(binder) {
      (heights[at], without_lets[at]) = (held[binder], held[binder])
    }

    if node.label is :apply(_, _) and tree.symbols.name_count(node.label) > 0 {
      heights[at] += 1
      without_lets[at] += 1
    }

    heights[node.parent] = max(heights[node.parent], heights[at])
    if tree.holder(at) is some(binder) {
      held[binder] = without_lets[at]
    } else {
      without_lets[node.parent] = max(without_lets[node.parent], without_lets[at])
    }
  }

  heights
}
