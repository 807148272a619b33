// Finds the names that only stand for something trivial, so that every use can take the value.
import ./rewriting { Changes }
import ./tree { Label, Symbols, Tree }

const max_nodes = 3

// What a node comes to once trivial names are written out: the node that's then on top, and how
// many there are in all.
data Trivial { top: Int, node_count: Int }

// A use goes straight to the top of its value, so that a long chain of names is only followed once.
pub fn trivial_changes(tree: Tree) -> Changes {
  var changes = Changes {}
  var of_nodes = List<Trivial?>.filled(tree.nodes.size, none)
  var of_binders = List<Trivial?>.filled(tree.symbols.names.size, none)
  for at in tree.finishing_order() {
    match tree.nodes[at].label {
      :variable(binder) => {
        of_nodes[at] = of_binders[binder] else Trivial { top: at, node_count: 1 }
        if of_binders[binder] is some(value) { changes.replacements[at] = :node(value.top) }
      }
      :let(binder) => if of_binders[binder] is not none {
        body = tree.body_of(at)
        of_nodes[at] = of_nodes[body]
        changes.replacements[at] = :node(of_nodes[body]?.top else body)
      }
      :apply(_, _) => of_nodes[at] = trivial_call(tree, at, of_nodes)
    }

    if tree.holder(at) is some(binder) { of_binders[binder] = of_nodes[at] }
  }

  changes
}

fn trivial_call(tree: Tree, at: Int, of_nodes: [Trivial?]) -> Trivial? {
  if not is_trivial_operator(tree.symbols, tree.nodes[at].label) { return none }
  var node_count = 1
  for child in tree.children(at) { node_count += (try of_nodes[child]).node_count }
  if node_count <= max_nodes { Trivial { top: at, node_count } } else { none }
}

// Work that can fail or has effects has to keep its place, even if it costs nothing.
fn is_trivial_operator(symbols: Symbols, label: Label) -> Bool {
  symbols.behavior(label) == :harmless
    and symbols.cost(label) == 0
    and symbols.name_count(label) == 0
}
