// Works out which of the names that make way are paid for by the repeats that pass them.
//
// To reach a later copy, a repeat has to pass the earlier operands of each node from its first copy
// up to the one that holds both. Repeats that pass the same operand split the price of its name.
import ./tree { Tree }

// What a repeat gains, beyond the price of its own name, if the way is open from `start` up to a
// place that holds `goal` too. The way may have to pass `start` itself.
pub data Gain { start: Int, passes_start: Bool, goal: Int, amount: Int }

// What became of the price of passing a node.
pub type Toll =
  | free
  // No gain that's left has to pass it.
  | unused
  | unpaid
  // It's paid if the repeats can reach a place that holds this node.
  | paid(Int)

// `prices` has an amount for each node that has a name only to make way. If no gain passes that
// node, its name may still save its parent from needing one. The parent then takes on the price.
pub fn pay_tolls(
  tree: Tree,
  take gains: List<Gain>,
  take prices: List<Int?>,
  spares_parent: fn(Int) -> Bool,
) -> List<Toll> {
  gains.sort_by_int(gain => gain.start)
  var tolls = List.filled(tree.nodes.size, Toll.free)
  var purses = List<Purse>()
  for at, node in reverse tree.nodes {
    var own = take_purse(edit purses, at), passing = take_purse(edit purses, node.parent)
    while gains.last() is some(gain) and gain.start == at {
      edit purse = if gain.passes_start { passing } else { own }
      purse.push(gain, is_nearer)
      _ = gains.pop()
    }

    while own.peek() is some(gain) and gain.goal < node.end { own.pop(is_nearer) }
    if prices[at] is some(price) {
      tolls[at] = pay(edit passing, price)
      if tolls[at] is :unused and spares_parent(at) {
        prices[node.parent] = price + (prices[node.parent] else 0)
      }
    }

    // The smaller goes into the larger, so that a long chain doesn't take quadratic time.
    if passing.size < own.size { swap(edit passing, edit own) }
    for gain in own.unordered() { passing.push(gain, is_nearer) }
    if not passing.is_empty() { purses.push(Purse { owner: node.parent, gains: passing }) }
  }

  for at, node in tree.nodes {
    if tolls[at] is :unused and spares_parent(at) { tolls[at] = tolls[node.parent] }
  }

  tolls
}

// What's left of the gains from those operands of a node that have been dealt with.
type Purse { owner: Int, gains: Heap<Gain> }

fn take_purse(edit purses: List<Purse>, owner: Int) -> Heap<Gain> {
  if purses.last()?.owner == owner and purses.pop() is some(purse) { purse.gains } else { Heap() }
}

fn is_nearer(a: Gain, b: Gain) -> Bool { a.goal < b.goal }

// The nearest gains pay first, since they ask least of the way above, and are no use far up it.
fn pay(edit gains: Heap<Gain>, price: Int) -> Toll {
  if gains.is_empty() { return :unused }

  var owed = price
  while gains.pop(is_nearer) is some(gain) {
    if gain.amount >= owed {
      gains.push(Gain { ..gain, amount: gain.amount - owed }, is_nearer)
      return :paid(gain.goal)
    }

    owed -= gain.amount
  }

  :unpaid
}

// Whether a repeat may pass a node with this toll, if it can then go on up to `reach`.
pub fn Toll.is_open(self, tree: Tree, reach: Int) -> Bool {
  match self {
    :free => true
    :unused | :unpaid => false
    :paid(goal) => goal < tree.nodes[reach].end
  }
}

// Returns, for each node, the highest place that the way is open to. That may be the node itself.
pub fn find_reaches(tree: Tree, tolls: [Toll]) -> List<Int> {
  var reaches = List.filled(tree.nodes.size, 0)
  for at, node in tree.nodes {
    if at + 1 < node.end { reaches[at + 1] = reaches[at] }
    if node.end < tree.nodes[node.parent].end {
      is_open = reaches[at] < at and tolls[at].is_open(tree, reaches[at])
      reaches[node.end] = if is_open { reaches[at] } else { node.end }
    }
  }

  reaches
}
