// Builds a new tree from an old one and a list of changes. The passes only decide on the changes.
import ./tree { Binder, Label, Symbols, Tree }

pub type Replacement =
  | variable(Binder)
  // Another node of the old tree, with the changes to that.
  | node(Int)

// A new let, whose value is a node of the old tree. That node's own replacement doesn't apply
// there.
pub data NewLet { binder: Binder, value: Int }

pub data Changes {
  replacements: Map<Int, Replacement> = Map(),
  lets: Map<Int, List<NewLet>> = Map(),  // The lets to put around a node, with the outermost first.
}

type Step = replace(Int) | wrap(Int) | keep(Int) | declare(Binder)

pub fn rewrite(tree: Tree, changes: Changes, take symbols: Symbols) -> Tree {
  if changes.replacements.is_empty() and changes.lets.is_empty() { return tree }

  var labels = List<Label>(), steps: List<Step> = [:replace(0)]
  labels.reserve(tree.nodes.size)
  while steps.pop() is some(step) {
    match step {
      :replace(at) => match changes.replacements.get(at) {
        some(:variable(binder)) => labels.push(:variable(binder))
        some(:node(other)) => steps.push(:replace(other))
        none => steps.push(:wrap(at))
      }
      :wrap(at) => {
        steps.push(:keep(at))
        lets = changes.lets.get(at) else continue
        for each in reverse lets { steps.append([:wrap(each.value), :declare(each.binder)]) }
      }
      :keep(at) => {
        labels.push(tree.nodes[at].label)
        for child in reverse tree.children(at) { steps.push(:replace(child)) }
      }
      :declare(binder) => labels.push(:let(binder))
    }
  }

  Tree(labels, symbols)
}
