// Answers plain questions about a whole tree, each in one pass.
import ./tree { Tree }

// Returns what each subtree costs as it's written.
pub fn written_costs(tree: Tree) -> List<Int> {
  var costs = tree.nodes.map(node => tree.symbols.cost(node.label))
  for at in reverse 1..costs.size { costs[tree.nodes[at].parent] += costs[at] }
  costs
}

// Returns the node that declares each binder.
pub fn find_owners(tree: Tree) -> List<Int?> {
  var owners = List<Int?>.filled(tree.symbols.names.size, none)
  for at, node in tree.nodes {
    for i in 0..tree.symbols.name_count(node.label) { owners[node.label.first_binder() + i] = at }
  }

  owners
}

// Returns how many times each binder's variable is written.
pub fn use_counts(tree: Tree) -> List<Int> {
  var counts = List.filled(tree.symbols.names.size, 0)
  for node in tree.nodes {
    if node.label is :variable(binder) { counts[binder] += 1 }
  }

  counts
}

// Returns the nodes that are the lets of new names.
pub fn new_lets(tree: Tree) -> List<Int> {
  List.filled_by(tree.nodes.size, at => at).filter(at => {
    tree.nodes[at].label is :let(binder) and tree.symbols.is_new(binder)
  })
}

// Returns, for each node, the innermost value of a new name that it's in, or else the root. It may
// be the node itself.
pub fn enclosing_new_values(tree: Tree) -> List<Int> {
  var values = List.filled(tree.nodes.size, 0)
  for at, node in tree.nodes {
    is_new_value = tree.holder(at) is some(binder) and tree.symbols.is_new(binder)
    values[at] = if is_new_value { at } else { values[node.parent] }
  }

  values
}
