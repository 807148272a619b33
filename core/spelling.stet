// Chooses how each binder is spelled in the result.
import ./tree { Binder, Tree }

// Returns a name for each binder. A binder keeps its own, unless it would then capture a variable
// that has moved into its scope. One that has none gets the prefix and a number.
pub fn spell_binders(tree: Tree, prefix: Str) -> List<Text> {
  // A name that the package makes up is none of the user's, and no other binder has it.
  claim result.size == tree.symbols.names.size
  claim every binder, name in result {
    tree.symbols.names[binder] == name or every other in 0..result.size {
      tree.symbols.names[other] != name and (other == binder or result[other] != name)
    }
  }

  var supply = NameSupply { taken: Set.of(tree.symbols.names.filter_map(name => name)) }
  var names = tree.symbols.names

  for binder in capturing_binders(tree) {
    if names[binder] is some(name) { names[binder] = supply.fresh("{name}_") }
  }

  // Going by nodes numbers the new names in the order that a reader meets them.
  for node in tree.nodes {
    invariant are_distinct(tree.symbols.names, names, supply.taken)

    if node.label is :let(binder) and names[binder] is none { names[binder] = supply.fresh(prefix) }
  }

  // The rest are those whose lets have gone again, so their names are never written.
  for binder in 0..names.size {
    invariant are_distinct(tree.symbols.names, names, supply.taken)

    if names[binder] is none { names[binder] = supply.fresh(prefix) }
  }

  names.map(name => name else panic("every binder has been given a name"))
}

// Whether every name so far is taken, and each new one is unlike all the others.
spec fn are_distinct(given: [Text?], names: [Text?], taken: Set<Text>) -> Bool {
  names.size == given.size and every binder in 0..names.size {
    (if given[binder] is some(name) { taken.has(name) })
      and (if names[binder] is some(name) { taken.has(name) })
      and (names[binder] == given[binder] or every other in 0..names.size {
        given[other] != names[binder] and (other == binder or names[other] != names[binder])
      })
  }
}

// Returns the binders that stand between a variable and its own binder, and have the same name.
fn capturing_binders(tree: Tree) -> Set<Binder> {
  var capturing = Set<Binder>()
  var scopes = Map<Text, List<Scope>>()  // The scopes of each name, with the innermost last.
  for at, node in tree.nodes {
    for binder in tree.binders_entering(at) {
      name = tree.symbols.names[binder] else continue
      scopes.get_or_insert(name, []).push(Scope { binder, end: tree.scope_end(at) })
    }

    :variable(binder) = node.label else continue
    if capturing.has(binder) { continue }
    name = tree.symbols.names[binder] else continue
    edit open = scopes.get(name) else continue

    // A binder that will be renamed hides nothing, so its scope is dropped like one that has ended.
    while open.last() is some(scope) and (scope.end <= at or scope.binder != binder) {
      if at < scope.end { capturing.add(scope.binder) }
      _ = open.pop()
    }
  }

  capturing
}

data Scope { binder: Binder, end: Int }

type NameSupply { taken: Set<Text>, last_numbers: Map<Text, Int> = Map() }

fn NameSupply.fresh(edit self, stem: Str) -> Text {
  // A new name is none of the user's, and is never given out again.
  claim not (old @taken).has(result) and @taken.has(result)
  claim every name in old @taken { @taken.has(name) }

  edit number = @last_numbers.get_or_insert(stem, 0)
  loop {
    number += 1
    name = "{stem}{number}"
    if not @taken.has(name) {
      @taken.add(name)
      return name
    }
  }
}
