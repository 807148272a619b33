// Finds the subtrees that mean the same thing: those that differ at most in what they call the
// variables that they bind themselves, and whose other variables have the same binders.
import ./moving { Movable }
import ./tree { Tree }

pub data Meanings {
  // Two nodes have the same number here exactly if they mean the same thing.
  classes: List<Int>,
  // The highest node that each one could move to with all of its variables still in scope.
  homes: List<Int>,
}

// A subtree, with each bound variable reduced to where its binder is: the height of the node that
// declares it, and its position among that node's names. Unlike a depth, a height doesn't depend on
// what surrounds the subtree, so each subtree's shape is worked out only once.
type Shape = free(Int) | bound(Int, Int) | let(Bool, List<Int>) | apply(Int, List<Int>)

pub fn find_meanings(tree: Tree) -> Meanings {
  scopes = find_scopes(tree)
  homes = find_homes(tree, scopes)

  // A shape alone would confuse binders of the same height. But the nodes above one home all have
  // different heights, so a shape and a home together fix every binder.
  var numbers = Map<(Int, Int), ()>(), classes = List<Int>()
  for at, shape in find_shapes(tree, scopes) {
    classes.push(numbers.position_or_insert((shape, homes[at]), ()))
  }

  Meanings { classes, homes }
}

// Returns the homes that the nodes would have if the lets that may move didn't hold them back.
pub fn find_fixed_homes(tree: Tree, movable: Movable) -> List<Int> {
  var scopes = find_scopes(tree)
  for at, node in tree.nodes {
    :variable(binder) = node.label else continue
    if movable.has(binder) and tree.nodes[tree.nodes[scopes[at]].parent].label is :let(_) {
      scopes[at] = 0
    }
  }

  find_homes(tree, scopes)
}

// For each node that's a bound variable, returns the operand in which its binder is in scope. For
// any other node it returns 0, which is no operand.
fn find_scopes(tree: Tree) -> List<Int> {
  var owners = List<Int?>.filled(tree.symbols.names.size, none)  // The node that declares each.
  var latest_operands = List.filled(tree.nodes.size, 0), scopes = List.filled(tree.nodes.size, 0)
  for at, node in tree.nodes {
    latest_operands[node.parent] = at
    for binder in tree.binders_entering(at) { owners[binder] = node.parent }
    if node.label is :variable(binder) and owners[binder] is some(owner) {
      scopes[at] = latest_operands[owner]
    }
  }

  scopes
}

// Each variable marks the nodes from itself up to its scope. The deepest scopes go first, so a
// node's first mark is its last, and later variables jump over it.
fn find_homes(tree: Tree, scopes: [Int]) -> List<Int> {
  var variables = List.filled_by(scopes.size, at => at)
  variables.retain(at => scopes[at] > 0)
  variables.sort_by_int(at => -scopes[at])

  var homes = List.filled(scopes.size, 0)
  var jumps = tree.nodes.map(node => node.parent)  // Every node that a jump passes is marked.
  for variable in variables {
    scope = scopes[variable]
    var at = variable
    while at >= scope {
      if homes[at] == 0 { homes[at] = scope }
      above = jumps[at]
      jumps[at] = tree.nodes[scope].parent
      at = above
    }
  }

  homes
}

fn find_shapes(tree: Tree, scopes: [Int]) -> List<Int> {
  var heights = List.filled(tree.nodes.size, 0)
  for at in reverse 1..tree.nodes.size {
    parent = tree.nodes[at].parent
    heights[parent] = max(heights[parent], heights[at] + 1)
  }

  var numbers = Map<Shape, ()>(), shapes = List.filled(tree.nodes.size, 0)
  for at, node in reverse tree.nodes {
    shape: Shape = match node.label {
      :variable(binder) if scopes[at] == 0 => :free(binder)
      :variable(binder) => {
        owner = tree.nodes[scopes[at]].parent
        :bound(heights[owner], binder - tree.nodes[owner].label.first_binder())
      }
      // A new let is unlike one of the user's, since it goes when new names are written out.
      :let(binder) =>
        :let(tree.symbols.is_new(binder), tree.children(at).map(child => shapes[child]))
      :apply(operator, _) => :apply(operator, tree.children(at).map(child => shapes[child]))
    }

    shapes[at] = numbers.position_or_insert(shape, ())
  }

  shapes
}
