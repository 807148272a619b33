// Finds the part of a naming that won't settle, so that the search can give up on that alone.
//
// Two names have to do with each other if one is inside a copy of the other's repeated value, or if
// one's let passes a copy of the other. Losing either name can then be the undoing of the other.
import graph { UnionFind }
import ../subexpr { Options }
import ./aliases { find_aliases }
import ./names { Name, find_names }
import ./reviewing { Hint, failed_names }
import ./tree { Binder, Tree }

// Returns the copies of each name that doesn't earn its keep, and of all that have to do with one,
// however indirectly. `hints` are those that the naming was made with.
pub fn troubled_copies(tree: Tree, named: Tree, options: Options, hints: [Hint]) -> Set<Int> {
  names = find_names(tree, named)
  failed = failed_names(tree, named, options.name_cost, hints, options.reuses_names).keys()
    + find_aliases(named, tree.symbols.names.size).values()

  var groups = find_groups(tree, names)
  troubled = Set.of(failed.map(binder => groups.find(binder)))
  var copies = Set<Int>()
  for name in names {
    if troubled.has(groups.find(name.binder)) { copies.extend(name.copies) }
  }

  copies
}

// A copy that isn't harmless, or the last of several, and the highest place of their lets.
data Earlier { at: Int, binder: Binder, place: Int }

fn find_groups(tree: Tree, names: [Name]) -> UnionFind {
  var name_at = List<Int?>.filled(tree.nodes.size, none)
  for i, name in names {
    for at in name.copies { name_at[at] = i }
  }

  var groups = UnionFind(), passable = List<Earlier>()
  var repeats = List<Binder?>.filled(tree.nodes.size, none)  // The innermost around each node.
  for at, node in tree.nodes {
    repeats[at] = repeats[node.parent]
    name = names[name_at[at] else continue]
    if repeats[at] is some(outer) { _ = groups.union(name.binder, outer) }
    if name.copies.size > 1 { repeats[at] = name.binder }
    if node.behavior == :harmless { continue }

    // A let that's deeper than this one's place is inside an operand that's passed as a whole.
    var place = name.place
    while at == name.value() and passable.last() is some(earlier) and earlier.at >= name.place {
      if earlier.place <= name.place { _ = groups.union(name.binder, earlier.binder) }
      place = min(place, earlier.place)
      _ = passable.pop()
    }

    passable.push(Earlier { at, binder: name.binder, place })
  }

  groups
}
