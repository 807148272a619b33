// Tries the rules for `reuses_names` on random expressions.
import ../core/classes_as_written { find_meanings }
import ../core/reading { read_expr }
import ../core/tree { Tree }
import ../subexpr { Expr, Options, name_repeats }
import ./holding { has_alias, is_new_let, redoes_held_work, spelled_out }
import ./language { Op, describe, parse }
import ./measuring {
  count_lets, count_new_lets, count_operators, full_cost, subexpressions, written_cost,
}
import ./paying { has_idle_name, names_pay, new_prefix }
import ./running { run }
import ./samples { NameCost, large_samples, layered_reports, reports, samples }

fn reused(expr: Expr<Op>, name_cost: u32, lifts_from_conditions: Bool) -> Expr<Op> {
  options = Options { name_cost, lifts_from_conditions, prefix: new_prefix, reuses_names: true }
  name_repeats(expr, describe, options)
}

test "reusing names keeps the value, the failure and the effects" (seed: u16, lifts: Bool) {
  for expr in reports(seed) + samples(seed) + large_samples(seed) {
    named = reused(expr, u32(seed % 4), lifts)
    expect count_operators(named, :has_effects) == count_operators(expr, :has_effects)
    for world in 0..4 {
      (before, after) = (run(expr, world), run(named, world))
      expect after.outcome == before.outcome
      expect lifts or before.had_failure or after.work <= before.work
    }
  }
}

test "no work is done again in its name's scope, and no alias is left" (
  seed: u16,
  name_cost: NameCost,
  lifts: Bool,
) {
  for expr in reports(seed) {
    named = reused(expr, name_cost, lifts)
    expect not redoes_held_work(named)
    expect not has_alias(named)
  }
}

// Whether a let of the user's could still reach a copy, for half of what that would save. Where
// names are free, it asks the same of any two copies. It leaves out a first copy that a new name
// has moved, and any that uses a new name, since those are repeats only as the result is written.
fn misses_copy(expr: Expr<Op>, name_cost: Int, lifts: Bool) -> Bool {
  tree = read_expr(expr, describe).tree
  homes = find_meanings(tree).homes
  texts = List.filled_by(tree.nodes.size, at => spelled_out(tree, at))
  parts = subexpressions(expr)
  costs = parts.map(written_cost)
  var is_moved = List.filled(parts.size, false)
  for at in 1..parts.size {
    is_moved[at] = is_new_let(parts[at - 1]) or is_moved[tree.nodes[at].parent]
  }

  for later, text in texts {
    for first in 0..later {
      if texts[first] != text or costs[first] == 0 or costs[first] != costs[later] { continue }
      is_held =
        [first, later].any(at => tree.holder(at) is not none and not is_new_let(parts[at - 1]))
      uses_new_name = (subexpressions(parts[first]) + subexpressions(parts[later])).any(
        each => each is :variable(name) and name.starts_with(new_prefix)
      )
      if is_moved[first] or uses_new_name or (name_cost > 0 and not is_held) { continue }
      name_count = names_for_way(tree, homes, first, later, lifts) else continue
      if 2 * name_count * name_cost <= costs[first] { return true }
    }
  }

  false
}

// Returns how many new names must make way to bind the first copy above both, if that's safe.
fn names_for_way(tree: Tree, homes: [Int], first: Int, later: Int, lifts: Bool) -> Int? {
  var place = first, count = 0
  while tree.nodes[place].end <= later { place = tree.nodes[place].parent }
  is_harmless = tree.nodes[first].behavior == :harmless
  if homes[first] > place { return none }
  if tree.nodes[first].region > place and not (is_harmless and lifts) { return none }
  if is_harmless { return 0 }

  for at in place..first {
    node = tree.nodes[at]
    is_earlier_operand = node.end <= first < tree.nodes[node.parent].end
    if not is_earlier_operand or node.behavior == :harmless { continue }
    if homes[at] > place { return none }
    count += Int(tree.holder(at) is none)
  }

  count
}

test "a let that could have moved would be noticed" {
  expect misses_copy(parse("(list (let a (tick) (let r (root x) r)) (root x))"), 100, true)
  expect misses_copy(parse("(list (tick) (root x) (let r (root x) r))"), 5, true)
  expect not misses_copy(parse("(list (tick) (root x) (let r (root x) r))"), 6, true)
  expect not misses_copy(parse("(list (if c (let r (root x) r) 0) (root x))"), 1, true)
}

test "no let is left short of a copy that it could reach" (seed: u16, cost: NameCost, lifts: Bool) {
  for expr in reports(seed) {
    for name_cost in [u32(0), cost] {
      expect not misses_copy(reused(expr, name_cost, lifts), name_cost, lifts)
    }
  }
}

test "new names pay beside my own" (seed: u16, name_cost: NameCost, lifts: Bool) {
  for expr in reports(seed) + layered_reports(seed) + samples(seed) {
    named = reused(expr, name_cost, lifts)
    expect full_cost(named, name_cost, new_prefix) <= written_cost(expr)
    expect count_lets(named) - count_new_lets(named, new_prefix) <= count_lets(expr)
    expect names_pay(read_expr(named, describe).tree, name_cost, reuses_names: true)
  }
}

test "a new name pays, or its work has to keep its turn" (seed: u16, cost: NameCost, lifts: Bool) {
  for expr in layered_reports(seed) + reports(seed) {
    for reuses_names in [false, true] {
      options = Options {
        name_cost: cost,
        lifts_from_conditions: lifts,
        prefix: new_prefix,
        reuses_names,
      }

      named = read_expr(name_repeats(expr, describe, options), describe).tree
      expect not has_idle_name(named, cost)
    }
  }
}
