// Tries the rules of NOTES.md on inline_names, with random expressions.
import random
import ../subexpr { Expr, inline_names, name_repeats }
import ./language { Op, describe }
import ./measuring { count_nodes, count_operators }
import ./running { run }
import ./samples { flattened, large_samples, samples, with_needless_names }

fn with_more_lets(plain: List<Expr<Op>>, seed: u16) -> List<Expr<Op>> {
  var rng = random.new(seed)
  plain
    + plain.map(expr => with_needless_names(expr, edit rng))
    + plain.filter(expr => count_nodes(expr) < 200).map(expr => flattened(expr, 0.05, edit rng))
}

fn samples_with_lets(seed: u16) -> List<Expr<Op>> { with_more_lets(samples(seed), seed) }

test "the value, the failure and the effects stay the same" (seed: u16) {
  for expr in with_more_lets(samples(seed) + large_samples(seed), seed) {
    inlined = inline_names(expr, describe)
    there_and_back = inline_names(name_repeats(expr, describe), describe)
    for world in 0..6 {
      expect run(inlined, world).outcome == run(expr, world).outcome
      expect run(there_and_back, world).outcome == run(expr, world).outcome
    }
  }
}

test "a run with no failure does no more work" (seed: u16) {
  for expr in samples_with_lets(seed) {
    inlined = inline_names(expr, describe)
    for world in 0..6 {
      before = run(expr, world)
      if not before.had_failure { expect run(inlined, world).work <= before.work }
    }
  }
}

test "nothing that can fail or has effects is dropped or copied" (seed: u16) {
  for expr in samples_with_lets(seed) {
    inlined = inline_names(expr, describe)
    expect count_operators(inlined, :can_fail) == count_operators(expr, :can_fail)
    expect count_operators(inlined, :has_effects) == count_operators(expr, :has_effects)
  }
}

test "one call leaves nothing for another to do" (seed: u16) {
  for expr in samples_with_lets(seed) {
    inlined = inline_names(expr, describe)
    expect inline_names(inlined, describe) == inlined
  }
}

test "names that are given in the order of evaluation all go again" (seed: u16) {
  var rng = random.new(seed)
  for expr in samples(seed) {
    plain = inline_names(expr, describe)
    expect inline_names(flattened(plain, 0.0, edit rng), describe) == plain
  }
}
