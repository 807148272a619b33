// Removes the lets whose value is a bare variable.
import ./checking { naming_flaw }
import ./rewriting { Changes, rewrite }
import ./tree { Binder, Symbols, Tree }

// Returns the binder that each alias comes to in the end. That includes a let whose value is a
// variable only once other aliases have gone. Lets whose binders are below `first` are left alone.
pub fn find_aliases(tree: Tree, first: Binder = 0) -> Map<Binder, Binder> {
  var aliases = Map<Binder, Binder>()

  // What each node will be, if it's one.
  var variables = List<Binder?>.filled(tree.nodes.size, none)
  for at in tree.finishing_order() {
    variables[at] = match tree.nodes[at].label {
      :variable(binder) => aliases.get(binder) else binder
      :let(binder) if aliases.has(binder) => variables[tree.body_of(at)]
      :let(_) | :apply(_, _) => none
    }

    if tree.holder(at) is some(binder) and binder >= first and variables[at] is some(target) {
      aliases[binder] = target
    }
  }

  aliases
}

pub fn remove_aliases(tree: Tree, aliases: Map<Binder, Binder>, take symbols: Symbols) -> Tree {
  claim naming_flaw(result, tree) is none

  var changes = Changes {}
  for at, node in tree.nodes {
    match node.label {
      :variable(binder) if aliases.get(binder) is some(target) =>
        changes.replacements[at] = :variable(target)
      :let(binder) if aliases.has(binder) => changes.replacements[at] = :node(tree.body_of(at))
      else => {}
    }
  }

  without = rewrite(tree, changes, symbols)
  if naming_flaw(without, tree) is some(flaw) { panic("removing aliases failed its check: {flaw}") }
  without
}
