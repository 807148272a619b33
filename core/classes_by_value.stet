// Finds the subtrees that mean the same thing once each let's name is read as its value. The four
// public functions differ in which lets count as part of the work that they're in.
import ./classes { unique_class }
import ./holders { Holders }
import ./tree { Tree }
import ./tree_facts { find_owners, written_costs }

// Two nodes with the same class mean the same thing, if the names that operators bind for one are
// in scope at the other. Each piece of work with effects has a class of its own.
pub data Classes {
  of_nodes: List<Int>,
  of_names: List<Int>,  // For each let's binder, the class that its name is read as.
}

// Every let counts.
pub fn classes_with_lets(tree: Tree) -> Classes {
  order = tree.finishing_order()
  var classifier = Classifier(tree, find_heights(tree, order))
  for at in order {
    class = classifier.classify(at)
    if tree.holder(at) is some(binder) { classifier.classes.of_names[binder] = class }
  }

  take classifier.classes
}

// Every let counts here too. But the search's copies have to cost the same as they're written, or
// it would count savings that aren't there. A variable is a copy of nothing.
pub fn classes_for_search(tree: Tree) -> List<Int> {
  order = tree.finishing_order()
  var classifier = Classifier(tree, find_heights(tree, order))
  for at in order {
    class = classifier.classify(at)
    binder = tree.holder(at) else continue

    // A new name stands only for itself. Otherwise a search could take the uses of a name that it
    // had just made, and give them to another.
    read_as = if tree.symbols.is_new(binder) { classifier.class_of(:free(binder)) } else { class }
    classifier.classes.of_names[binder] = read_as
  }

  costs = written_costs(tree)
  var numbers = Map<(Int, Int), ()>(), classes = take classifier.classes.of_nodes
  for at, node in tree.nodes {
    classes[at] = if node.label is :variable(_) {
      unique_class(at)
    } else {
      numbers.position_or_insert((classes[at], costs[at]), ())
    }
  }

  classes
}

// A let whose value an outer let holds is left out, as it will be once it's an alias. And a name of
// the user's whose value is a let is read as that let's body.
pub fn classes_without_aliases(tree: Tree) -> Classes {
  order = tree.finishing_order()
  var classifier = Classifier(tree, find_heights(tree, order)), holders = Holders()
  for at in order {
    class = classifier.classify(at)
    binder = tree.holder(at) else continue
    classifier.classes.of_names[binder] = class
    node = tree.nodes[at]
    if node.behavior == :has_effects { continue }

    classifier.is_left_out[node.parent] = holders.name_for(class, at) is not none
    holders.note(class, tree, node.parent)
    if not tree.symbols.is_new(binder) {
      of_body = classifier.classes.of_nodes[tree.innermost_body(at)]
      classifier.classes.of_names[binder] = of_body
      holders.note(of_body, tree, node.parent)
    }
  }

  take classifier.classes
}

pub data PastLets {
  classes: Classes,
  is_known: List<Bool>,  // Whether each node is sure to have been worked out already.
}

// Work at this node has given a value, whenever a later node before `end` is reached.
data Known { node: Int, end: Int }

// A let is left out wherever it can't fail: in the value of a name, which has been worked out
// already, or if its own value is harmless or is sure to have been worked out earlier. Reading lets
// like that follows a whole chain at once, where moving them would take a round for each link.
pub fn classes_past_lets(tree: Tree) -> PastLets {
  order = tree.finishing_order()
  sure_ends = find_sure_ends(tree)
  var classifier = Classifier(tree, find_heights(tree, order, counts_lets: false))
  var results = List.filled(order.size, 0)  // Each node's class, given that it hasn't failed.
  var known = Map<Int, Known>()             // By class.
  var is_known = List.filled(order.size, false)
  for at in order {
    node = tree.nodes[at]
    class = classifier.classify(at)
    results[at] = match node.label {
      :let(_) if node.behavior != :has_effects => results[tree.body_of(at)]
      :apply(operator, _) if node.behavior != :has_effects => {
        given = tree.children(at).map(child => {
          if is_sure(tree, child) { results[child] } else { classifier.classes.of_nodes[child] }
        })

        classifier.class_of(:apply(operator, classifier.heights[at], given))
      }
      else => class
    }

    is_known[at] = known.get(class) is some(earlier) and earlier.node < at < earlier.end
    if tree.holder(at) is some(binder) {
      classifier.classes.of_names[binder] = results[at]
      classifier.is_left_out[node.parent] = node.behavior == :harmless or is_known[at]
    }

    latest = Known { node: at, end: sure_ends[at] }
    for each_class in [class, results[at]] {
      edit longest = known.get_or_insert(each_class, latest)
      if longest.end < latest.end { longest = latest }
    }
  }

  PastLets { classes: take classifier.classes, is_known }
}

// Whether an operand runs whenever its parent does, and needs none of an operator's names.
fn is_sure(tree: Tree, at: Int) -> Bool {
  label = tree.nodes[tree.nodes[at].parent].label
  operand = tree.symbols.operand(label, tree.nodes[at].slot)
  label is :let(_) or (operand.timing == :always and operand.binds.is_empty())
}

// Returns, for each node, the end of the innermost operand around it that isn't like that.
fn find_sure_ends(tree: Tree) -> List<Int> {
  var ends = tree.nodes.map(node => node.end)
  for at in 1..ends.size {
    if is_sure(tree, at) { ends[at] = ends[tree.nodes[at].parent] }
  }

  ends
}

// A variable that an operator binds is known by that operator's height, and its position among that
// one's names. An operator is known by its own height too, along with its operands' classes.
type Shape = free(Int) | bound(Int, Int) | effect(Int) | let(List<Int>) | apply(Int, Int, List<Int>)

// Gives the nodes their classes, in their finishing order. Once a let's value has one, the caller
// says what the let's name is read as, and whether the let is left out.
type Classifier {
  tree: read Tree,
  heights: List<Int>,
  owners: List<Int?>,
  classes: Classes,
  is_left_out: List<Bool>,
  shapes: Map<Shape, ()> = Map(),
}

fn Classifier.new(tree: Tree, take heights: List<Int>) -> Classifier {
  owners = find_owners(tree)
  classes = Classes {
    of_nodes: List.filled(heights.size, 0),
    of_names: List.filled(owners.size, 0),
  }

  Classifier { tree, is_left_out: List.filled(heights.size, false), heights, owners, classes }
}

fn Classifier.class_of(edit self, take shape: Shape) -> Int {
  @shapes.position_or_insert(shape, ())
}

fn Classifier.classify(edit self, at: Int) -> Int {
  node = @tree.nodes[at]
  class = match node.label {
    _ if node.behavior == :has_effects => @class_of(:effect(at))
    :variable(binder) => match @owners[binder] {
      none => @class_of(:free(binder))
      some(owner) if @tree.nodes[owner].label is :apply(_, first) =>
        @class_of(:bound(@heights[owner], binder - first))
      some(_) => @classes.of_names[binder]
    }
    :let(_) if @is_left_out[at] => @classes.of_nodes[@tree.body_of(at)]
    :let(_) => @class_of(:let(@parts(at)))
    :apply(operator, _) => @class_of(:apply(operator, @heights[at], @parts(at)))
  }

  @classes.of_nodes[at] = class
  class
}

// Returns the classes of a node's operands.
fn Classifier.parts(self, at: Int) -> List<Int> {
  var parts = @tree.children(at)
  for edit part in parts { part = @classes.of_nodes[part] }
  parts
}

// An operator that binds is higher than any that's inside it. Only those count toward a height, and
// a name is as high as its value, so a height is the same whichever work has names.
//
// If lets don't count, a name is as high as its value would be without them, so that two names for
// the same work are equally high. And only an operator that binds keeps its height, since a let
// that's left out changes the height of what's around it.
fn find_heights(tree: Tree, order: [Int], counts_lets: Bool = true) -> List<Int> {
  var heights = List.filled(order.size, 0), as_values = List.filled(order.size, 0)
  var of_names = List.filled(tree.symbols.names.size, 0)
  for at in order {
    node = tree.nodes[at]
    binds = node.label is :apply(_, _) and tree.symbols.name_count(node.label) > 0
    (height, as_value) = match node.label {
      :variable(binder) => (of_names[binder], of_names[binder])
      else => (heights[at] + Int(binds), as_values[at] + Int(binds))
    }

    heights[node.parent] = max(heights[node.parent], height)
    heights[at] = if counts_lets or binds { height } else { 0 }
    holder = tree.holder(at)
    if holder is some(binder) { of_names[binder] = as_value }
    if counts_lets or holder is none {
      as_values[node.parent] = max(as_values[node.parent], as_value)
    }
  }

  heights
}
