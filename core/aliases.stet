// Removes the lets whose value is a bare variable, and chooses the spelling that's kept.
import ./checking { naming_flaw }
import ./rewriting { Changes, rewrite }
import ./tree { Binder, Symbols, Tree }

// Returns the binder that each alias comes to in the end. That includes a let whose value is a
// variable only once other aliases have gone. Lets whose binders are below `first` are left alone.
pub fn find_aliases(tree: Tree, first: Binder = 0) -> Map<Binder, Binder> {
  var aliases = Map<Binder, Binder>()

  // What each node will be, if it's one.
  var variables = List<Binder?>.filled(tree.nodes.size, none)
  for at in tree.finishing_order() {
    variables[at] = match tree.nodes[at].label {
      :variable(binder) => aliases.get(binder) else binder
      :let(binder) if aliases.has(binder) => variables[tree.body_of(at)]
      :let(_) | :apply(_, _) => none
    }

    if tree.holder(at) is some(binder) and binder >= first and variables[at] is some(target) {
      aliases[binder] = target
    }
  }

  aliases
}

pub fn remove_aliases(tree: Tree, aliases: Map<Binder, Binder>, take symbols: Symbols) -> Tree {
  claim naming_flaw(result, tree) is none

  var changes = Changes {}
  for at, node in tree.nodes {
    match node.label {
      :variable(binder) if aliases.get(binder) is some(target) =>
        changes.replacements[at] = :variable(target)
      :let(binder) if aliases.has(binder) => changes.replacements[at] = :node(tree.body_of(at))
      else => {}
    }
  }

  without = rewrite(tree, changes, symbols)
  if naming_flaw(without, tree) is some(flaw) { panic("removing aliases failed its check: {flaw}") }
  without
}

// For each let that has one of the user's names, when that name got its value in the original.
pub type Turns = Map<Binder, Int>

pub fn find_turns(tree: Tree) -> Turns {
  var turns = Turns()
  for turn, at in tree.finishing_order() {
    if tree.holder(at) is some(binder) { turns[binder] = turn }
  }

  turns
}

// A let that takes over from others is spelled as the first of them all was.
pub fn without_aliases(take tree: Tree, edit turns: Turns, spells_new_names: Bool = true) -> Tree {
  aliases = find_aliases(tree)
  if aliases.is_empty() { return tree }

  var symbols = copy tree.symbols
  for alias, target in aliases {
    if symbols.is_new(alias) { continue }
    if symbols.is_new(target) and not spells_new_names { continue }
    turn = turns.get(alias) else Int.max_value()
    if symbols.is_new(target) or (turns.get(target) is some(other) and turn < other) {
      symbols.names[target] = symbols.names[alias]
      turns[target] = turn
    }
  }

  remove_aliases(tree, aliases, symbols)
}
