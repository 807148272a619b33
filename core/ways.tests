import random
import ../tests/language { describe }
import ../tests/samples { formula }
import ./reading { read_expr }

// Returns the nodes that a gain has to pass, by climbing from its start.
fn passed(tree: Tree, gain: Gain) -> List<Int> {
  var nodes: List<Int> = if gain.passes_start { [gain.start] } else { [] }
  var at = gain.start
  while tree.nodes[at].end <= gain.goal {
    nodes.append(tree.children(tree.nodes[at].parent).filter(sibling => sibling < at))
    at = tree.nodes[at].parent
  }

  nodes
}

fn balance(tree: Tree, gains: [Gain], prices: [Int?]) -> Int {
  way = Set.of(gains.flat_map(gain => passed(tree, gain)))
  gains.sum(gain => gain.amount) - way.keys().sum(at => prices[at] else 0)
}

test "the ways that open are those that leave the most, of every choice of gains" (seed: u32) {
  var rng = random.new(seed)
  tree = read_expr(formula(seed, 8), describe).tree
  size = tree.nodes.size
  prices =
    List.filled_by(size, at => if at > 0 and rng.chance(0.6) { some(rng.below(5)) } else { none })
  var gains = List<Gain>()
  for _ in 0..6 {
    start = rng.below(size)
    if tree.nodes[start].end == size { continue }
    goal = rng.between(tree.nodes[start].end, size - 1)
    gains.push(Gain { start, passes_start: rng.chance(0.2), goal, amount: rng.below(9) })
  }

  tolls = pay_tolls(tree, gains, prices, _ => false)
  reaches = find_reaches(tree, tolls)
  is_open = List.filled_by(size, at => tolls[at].is_open(tree, reaches[at]))
  chosen = gains.filter(gain => passed(tree, gain).all(at => is_open[at]))
  for at, price in prices {
    if price is not none {
      expect is_open[at] == chosen.any(gain => passed(tree, gain).has(at))
    }
  }

  for mask in 0..1 << gains.size {
    others = List.filled_by(gains.size, i => i).filter(i => (mask >> i) & 1 == 1).map(i => gains[i])
    expect balance(tree, others, prices) <= balance(tree, chosen, prices)
  }
}
