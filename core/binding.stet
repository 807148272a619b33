// Turns the names that a search has chosen into lets.
import ./moving { Lets }
import ./rewriting { Changes, NewLet, rewrite }
import ./tree { Binder, Node, Tree }

// A let goes around a node, or wherever the let for a later node goes.
pub type Place = around(Int) | ahead_of(Int)

pub data Name { place: Place, other_copies: List<Int> = [] }

// A let whose place is settled, and the other nodes that its name replaces.
data Binding { value: Int, place: Int, copies: List<Int> }

pub data Bound {
  named: Tree,
  binders: Map<Int, Binder>,  // By the node that is the name's value.
}

// `names` is by the node that is each one's value too. It returns none if there aren't any.
pub fn bind_names(
  tree: Tree,
  names: Map<Int, Name>,
  classes: [Int],
  homes: [Int],
  lets: Lets?,
) -> Bound? {
  bindings = merge_twins(in_order(tree, names), classes)
  if bindings.is_empty() { none } else { with_lets(tree, homes, lets, bindings) }
}

// Lets at one place go in the order that their values used to finish, which also puts each after
// the names that it uses.
fn in_order(tree: Tree, names: Map<Int, Name>) -> List<Binding> {
  values = names.keys().sorted_by(at => (tree.nodes[at].end, -at))

  var places = Map<Int, Int>()
  for value in reverse values {
    places[value] = match names[value].place {
      :around(at) => at
      :ahead_of(later) => places[later]
    }
  }

  values.map(value => Binding { value, place: places[value], copies: names[value].other_copies })
}

// Copies that weren't worth sharing can still end up at one place, making way for a later repeat.
// They then need only one name. That repeat keeps its own, or the others would have moved in vain.
fn merge_twins(take bindings: List<Binding>, classes: [Int]) -> List<Binding> {
  var last_values = Map<Int, Int>()  // By place.
  for binding in bindings { last_values[binding.place] = binding.value }

  var kept = List<Binding>()
  var positions = Map<(Int, Int), Int>()  // Where each is in `kept`, by its place and its class.
  var latest_values = Map<Int, Int>()     // The last that was kept at each place.
  for binding in take bindings {
    (value, place) = (binding.value, binding.place)

    // A value that finished earlier and starts later is inside this one. If that has a let here
    // too, this value has to stay, since it holds that name's first use. Lets inside it go with it.
    if positions.get((place, classes[value])) is some(twin)
        and value != last_values[place]
        and latest_values[place] < value {
      while kept.last() is some(inner) and inner.value > value { _ = kept.pop() }
      kept[twin].copies.push(value)
      kept[twin].copies.extend(binding.copies)
    } else {
      positions[(place, classes[value])] = kept.size
      latest_values[place] = value
      kept.push(binding)
    }
  }

  kept
}

fn with_lets(tree: Tree, homes: [Int], lets: Lets?, bindings: [Binding]) -> Bound {
  var symbols = tree.symbols, changes = Changes {}, binders = Map<Int, Binder>()
  for binding in bindings {
    (value, place) = (binding.value, binding.place)
    if not may_move(tree.nodes[value], homes[value], place) {
      panic("the search only makes safe moves")
    }

    binder = symbols.declare(none)
    binders[value] = binder
    changes.lets.get_or_insert(place, []).push(NewLet { binder, value })
    for at in [value] + binding.copies {
      changes.replacements[at] = :variable(binder)
      moving = lets else continue
      for use in moving.uses_of(at) { changes.replacements[use] = :variable(binder) }
    }
  }

  Bound { named: rewrite(tree, changes, symbols), binders }
}

// A let can be moved several times to keep its turn, so its final place is checked again.
fn may_move(node: Node, home: Int, place: Int) -> Bool {
  place >= home and (node.behavior == :harmless or place >= node.region)
}
