// Describes the new names of a result in terms of the tree that it was made from, where they can be
// taken away one by one to see what the rest would then save.
import ./tree { Binder, Label, Tree }

// A let that goes around `place`, and the nodes that its name replaces, in order. The first of
// those is its value. A let inside another name's value counts once for each copy of that value.
pub data Name {
  binder: Binder,
  place: Int,
  copies: List<Int>,
  is_on_credit: Bool = false,  // It went that high in the hope that others would share the way.
  is_free: Bool = false,       // One of the user's lets holds a copy, and will serve in its place.
}

pub fn Name.value(self) -> Int { @copies[0] }

pub fn Name.price(self, name_cost: u32) -> u32 {
  if @is_free { 0 } else { name_cost }
}

// Returns the new names in `named`, with larger values first. It has no copies if its value is
// just another name.
pub fn find_names(tree: Tree, named: Tree) -> List<Name> {
  var names = List<Name>(), waiting: List<Int> = [0]
  var open = List<(Int, Int)?>.filled(named.symbols.names.size, none)  // Its name, and its value.
  var plain = 0
  while waiting.pop() is some(next) {
    var at = next
    while tree.nodes[plain].label is not :variable(_) {
      match named.nodes[at].label {
        :let(binder) if tree.symbols.predates(binder) => {
          open[binder] = (names.size, named.value_of(at))
          names.push(Name { binder, place: plain, copies: [] })
          at = named.body_of(at)
        }
        :variable(binder) => {
          (name, value) = open[binder] else break
          if named.nodes[value].label is not :variable(_) { names[name].copies.push(plain) }
          at = value
        }
        :let(_) | :apply(_, _) => break
      }
    }

    // Where names are reused, one copy may have a name for what another writes out.
    if are_alike(named.nodes[at].label, tree.nodes[plain].label) {
      for child in reverse named.children(at) { waiting.push(child) }
      plain += 1
    } else {
      plain = tree.nodes[plain].end
    }
  }

  names.sort_by_int(name => name.copies.first().map(at => at - tree.nodes[at].end) else 0)
  names
}

fn are_alike(label: Label, other: Label) -> Bool {
  match (label, other) {
    (:let(_), :let(_)) => true
    (:apply(a, _), :apply(b, _)) => a == b
    else => false
  }
}

// How a node is written once the names are in, if it isn't replaced by one itself.
pub data Written {
  cost: Int,
  is_harmless: Bool,
  // The last to finish of the values that aren't harmless and whose names it uses, if only by way
  // of other names.
  relies_on: Int? = none,
  holder: Int = 0,  // The nearest node above it that a name replaces, or else the root.
}

pub fn measure(tree: Tree, names: [Name]) -> List<Written> {
  var name_at = List<Int?>.filled(tree.nodes.size, none)
  for i, name in names {
    for at in name.copies { name_at[at] = i }
  }

  var written = tree.nodes.map(node => Written {
    cost: tree.symbols.cost(node.label),
    is_harmless: tree.symbols.behavior(node.label) == :harmless,
  })

  for at in 1..tree.nodes.size {
    parent = tree.nodes[at].parent
    written[at].holder = if name_at[parent] is none { written[parent].holder } else { parent }
  }

  for at in reverse 1..tree.nodes.size {
    (part, parent) = (written[at], tree.nodes[at].parent)
    var written_in: Int? = parent, relies_on = part.relies_on
    if name_at[at] is some(i) {
      written_in = if at == names[i].value() { names[i].place } else { none }
      if not part.is_harmless { relies_on = names[i].value() }
    }

    written[parent].relies_on = last_to_finish(tree, written[parent].relies_on, relies_on)
    whole = written_in else continue
    written[whole].cost += part.cost
    if not part.is_harmless { written[whole].is_harmless = false }
  }

  written
}

fn last_to_finish(tree: Tree, one: Int?, other: Int?) -> Int? {
  a = one else return other
  b = other else return one
  if (tree.nodes[a].end, -a) < (tree.nodes[b].end, -b) { b } else { a }
}
