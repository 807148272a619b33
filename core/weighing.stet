// Weighs the names of a finished naming as they're written, with the names inside them in place.
import ./names { Name, Written, measure }
import ./tree { Tree }
import ./ways { Gain, Toll, find_reaches, pay_tolls }

// Returns what's gained by doing some work once in place of `count` times, at the price of some new
// names, or none if that isn't worthwhile.
pub fn net_saving(count: Int, cost: Int, name_count: Int, name_cost: u32) -> Int? {
  spec before = count * cost
  spec after = cost + name_count * name_cost

  claim (result is not none) == (cost < before and after <= before)
  claim if result is some(gain) { gain == before - after }

  saving = (count - 1) * cost
  price = name_count * name_cost
  if saving > 0 and saving >= price { saving - price } else { none }
}

// Each list has an entry for each node.
pub type Weights {
  tree: read Tree,
  pub readonly written: List<Written>,
  // Whether it's inside a later copy that a name replaces, and so isn't written at all.
  pub readonly is_hidden: List<Bool>,
  is_dropped: List<Bool>,  // It's the value of a name that neither pays nor may make way.
  prices: List<Int?>,      // If it's one that may make way, how far it is from paying for itself.
}

// This goes from the outside in, since dropping a name gives more uses to the names inside it.
pub fn weigh(tree: Tree, names: [Name], name_cost: u32, may_make_way: fn(Int) -> Bool) -> Weights {
  from tree

  var weights = Weights {
    tree,
    written: measure(tree, names),
    is_hidden: List.filled(tree.nodes.size, false),
    is_dropped: List.filled(tree.nodes.size, false),
    prices: List.filled(tree.nodes.size, none),
  }

  for name in names {
    value = name.value()
    if weights.is_hidden[value] { continue }

    written = weights.written[value]
    uses = weights.counted_copies(name)
    if net_saving(uses.size, written.cost, 1, name.price(name_cost)) is none {
      weights.is_dropped[value] = written.is_harmless or not may_make_way(value)
      if weights.is_dropped[value] { continue }
      weights.prices[value] = name.price(name_cost) - (uses.size - 1) * written.cost
    }

    for use in uses[1..] {
      if weights.is_hidden[use] { continue }
      for inner in use + 1..tree.nodes[use].end { weights.is_hidden[inner] = true }
    }
  }

  weights
}

// A new name is judged by its uses in the result. One of the user's lets is judged by the copies
// that it removes, even those that a larger repeat takes over, which may be a repeat only thanks to
// it.
fn Weights.counted_copies(self, name: Name) -> List<Int> {
  name.copies.filter(at => name.is_free or not @is_hidden[at])
}

// A name that's on credit may yet have to do without its farther copies, so each of those is a gain
// of its own, once the nearest have paid for the name. Any other name stands or falls where it is.
fn Weights.gains(self, name: Name, name_cost: u32) -> List<Gain> {
  (start, passes_start) = (@leader(name), @passes_leader(name))

  // Nothing may make way for a leader that doesn't pay, except as far as this name's own let goes.
  if @prices[start] is not none and start < name.place { return [] }

  uses = @counted_copies(name)
  cost = @written[name.value()].cost
  var gains = List<Gain>()
  for count in 2..=uses.size {
    gain = net_saving(count, cost, 1, name.price(name_cost)) else continue
    goal = if name.is_on_credit { uses[count - 1] } else { @tree.nodes[name.place].end - 1 }
    gains.push(Gain { start, passes_start, goal, amount: min(gain, cost) })
  }

  gains
}

// Returns the value whose way this name needs, or the root if it needs none. A value that's
// harmless only thanks to another name needs the way of that one.
pub fn Weights.leader(self, name: Name) -> Int {
  written = @written[name.value()]
  if written.is_harmless { written.relies_on else 0 } else { name.value() }
}

// Whether a name's let runs before its leader's first copy was due, so the leader makes way for it.
fn Weights.passes_leader(self, name: Name) -> Bool {
  leader = @leader(name)
  name.place < leader
    and @tree.nodes[leader].end <= name.value() < @tree.nodes[@written[leader].holder].end
}

pub fn Weights.tolls(self, names: [Name], name_cost: u32) -> List<Toll> {
  gains = names.flat_map(name => @gains(name, name_cost))
  pay_tolls(@tree, gains, @prices, at => @written[at].holder != @tree.nodes[at].parent)
}

pub fn Weights.keeps(self, name: Name) -> Bool { not @is_dropped[name.value()] }

pub fn Weights.pays(self, name: Name) -> Bool { @keeps(name) and not @makes_way(name) }

pub fn Weights.makes_way(self, name: Name) -> Bool { @prices[name.value()] is not none }
