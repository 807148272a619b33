// Tries the rules of NOTES.md on name_repeats, with random expressions.
import ../core/classes_as_written { find_meanings }
import ../core/reading { read_expr }
import ../core/tree { Tree }
import ../subexpr { Expr, Options, name_repeats }
import ./language { Op, describe }
import ./measuring { count_lets, count_operators, count_uses, is_harmless, parts, subexpressions }
import ./measuring { count_new_lets, full_cost, written_cost }
import ./paying { names_pay, new_prefix }
import ./running { run }
import ./samples { NameCost, large_samples, layered, samples }

test "the value, the failure and the effects stay the same" (seed: u16, lifts: Bool) {
  for expr in samples(seed) + large_samples(seed) {
    for name_cost in [u32(0), 1, 3] {
      named = name_repeats(expr, describe, Options { name_cost, lifts_from_conditions: lifts })
      for world in 0..6 { expect run(named, world).outcome == run(expr, world).outcome }
    }
  }
}

// A failure may cut a run short just after a let, and before the work was due.
test "if nothing may leave a condition, a run with no failure does no more work" (seed: u16) {
  for expr in samples(seed) {
    named = name_repeats(expr, describe, Options { lifts_from_conditions: false })
    for world in 0..6 {
      before = run(expr, world)
      if not before.had_failure { expect run(named, world).work <= before.work }
    }
  }
}

test "the names cost no more than they save" (seed: u16, name_cost: NameCost, lifts: Bool) {
  for expr in samples(seed) {
    options = Options { name_cost, lifts_from_conditions: lifts, prefix: new_prefix }
    named = name_repeats(expr, describe, options)
    expect full_cost(named, name_cost, new_prefix) <= written_cost(expr)
    expect count_lets(named) - count_new_lets(named, new_prefix) <= count_lets(expr)
    expect named == expr or written_cost(named) < written_cost(expr)
  }
}

test "each name pays, or makes way for one that does" (seed: u16, cost: NameCost, lifts: Bool) {
  for expr in samples(seed) + large_samples(seed) {
    for name_cost in [u32(1), 3, cost] {
      options = Options { name_cost, lifts_from_conditions: lifts, prefix: new_prefix }
      expect names_pay(read_expr(name_repeats(expr, describe, options), describe).tree, name_cost)
    }
  }
}

test "they do so where repeats are inside each other too" (seed: u16) {
  for i in 0..100 {
    expr = layered(Int(seed) * 100 + i)
    for name_cost in [u32(1), 3, 5, 7, 12] {
      named = name_repeats(expr, describe, Options { name_cost, prefix: new_prefix })
      expect names_pay(read_expr(named, describe).tree, name_cost)
    }
  }
}

test "no new name shares an effect, or could be bound any deeper" (seed: u16, lifts: Bool) {
  for expr in samples(seed) {
    options = Options { prefix: new_prefix, lifts_from_conditions: lifts }
    named = name_repeats(expr, describe, options)
    expect count_operators(named, :has_effects) == count_operators(expr, :has_effects)
    values = new_values(named)
    for each in subexpressions(named) {
      :let(name, value, body) = each else continue
      if not values.has(name) { continue }
      if count_operators(value, :has_effects) > 0 { expect count_uses(body, name) == 1 }
      if can_fail(value, values) and starts_with_failing_let(body, values) { continue }
      expect count_uses(body, name) >= 2 and is_needed_here(name, body)
    }
  }
}

fn new_values(expr: Expr<Op>) -> Map<Text, Expr<Op>> {
  var values = Map<Text, Expr<Op>>()
  for each in subexpressions(expr) {
    if each is :let(name, value, _) and name.starts_with(new_prefix) { values[name] = value }
  }

  values
}

// Whether this could fail if the new names in it were written out.
fn can_fail(expr: Expr<Op>, values: Map<Text, Expr<Op>>) -> Bool {
  not is_harmless(expr) or subexpressions(expr).any(each => {
    each is :variable(name) and values.get(name) is some(value) and can_fail(value, values)
  })
}

// A let that can fail has to stay ahead of another.
fn starts_with_failing_let(body: Expr<Op>, values: Map<Text, Expr<Op>>) -> Bool {
  :let(name, value, rest) = body else return false
  values.has(name) and (can_fail(value, values) or starts_with_failing_let(rest, values))
}

// Whether a let has to be around this body: two of its operands use the name, or else the next new
// let's value does.
fn is_needed_here(name: Str, body: Expr<Op>) -> Bool {
  if body is :let(other, value, rest) and other.starts_with(new_prefix) {
    if count_uses(value, name) == 0 { return is_needed_here(name, rest) }
  }

  parts(body).count(part => count_uses(part, name) > 0) >= 2
}

// This one relies on the tree and on find_meanings, which have tests of their own.
test "when names are free, no work is left twice that could be shared" (seed: u16) {
  for expr in samples(seed) {
    named = name_repeats(expr, describe, Options { name_cost: 0 })
    tree = read_expr(named, describe).tree
    meanings = find_meanings(tree)
    for later, each in subexpressions(named) {
      if count_operators(each, :has_effects) > 0 or written_cost(each) == 0 { continue }
      for first in 0..later {
        if meanings.classes[first] != meanings.classes[later] { continue }
        expect not is_harmless(each) and is_held_back(tree, meanings.homes, first, later)
      }
    }
  }
}

// Whether something keeps the first copy from being bound above both: a condition, or earlier work
// that isn't harmless and needs a binder on the way.
fn is_held_back(tree: Tree, homes: [Int], first: Int, later: Int) -> Bool {
  var place = first
  while tree.nodes[place].end <= later { place = tree.nodes[place].parent }
  if tree.nodes[first].region > place { return true }

  for at in place..first {
    node = tree.nodes[at]
    is_earlier_operand = node.end <= first < tree.nodes[node.parent].end
    is_stuck = node.behavior != :harmless and homes[at] > place
    if is_earlier_operand and is_stuck { return true }
  }

  false
}
