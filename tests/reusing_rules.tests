// Tries the rules for `reuses_names` on random expressions.
import ../core/aliases { find_aliases, remove_aliases }
import ../core/cascading { find_cascade, with_steps }
import ../core/classes_as_written { find_meanings }
import ../core/reading { read_expr }
import ../core/reusing { reuse_and_share }
import ../core/tree { Binder, Tree }
import ../core/writing { write_expr }
import ../subexpr { Expr, Options, name_repeats }
import ./chains { like_chains }
import ./language { Op, describe, parse }
import ./measuring {
  count_lets, count_new_lets, count_operators, full_cost, subexpressions, total, written_cost,
}
import ./paying { has_idle_name, names_pay, new_prefix }
import ./running { run }
import ./samples { NameCost, large_samples, layered_reports, reports, samples }

fn reused(expr: Expr<Op>, name_cost: u32, lifts_from_conditions: Bool) -> Expr<Op> {
  options = Options { name_cost, lifts_from_conditions, prefix: new_prefix, reuses_names: true }
  name_repeats(expr, describe, options)
}

test "reusing names keeps the value, the failure and the effects" (seed: u16, lifts: Bool) {
  for expr in reports(seed) + samples(seed) + large_samples(seed) {
    named = reused(expr, u32(seed % 4), lifts)
    expect count_operators(named, :has_effects) == count_operators(expr, :has_effects)
    for world in 0..4 {
      (before, after) = (run(expr, world), run(named, world))
      expect after.outcome == before.outcome
      expect lifts or before.had_failure or after.work <= before.work
    }
  }
}

// Writes a subtree out in full, with each name as its value. `inner` has the binders of the
// operators that have been entered.
fn spelled_out(tree: Tree, at: Int, inner: List<Binder> = []) -> Text {
  node = tree.nodes[at]
  if node.behavior == :has_effects { return "effect:{at}" }
  match node.label {
    :variable(binder) => {
      owner = tree.nodes.find_where(each => each.label == :let(binder))
      if owner is some(let_at) { return spelled_out(tree, let_at + 1, inner) }
      if inner.find_last_where(each => each == binder) is some(i) {
        "in:{i}"
      } else {
        "out:{binder}"
      }
    }
    :let(_) => "(let {tree.children(at).map(child => spelled_out(tree, child, inner)).join(" ")})"
    :apply(operator, first) => {
      deeper = inner + List.filled_by(tree.symbols.name_count(node.label), i => first + i)
      "({operator} {tree.children(at).map(child => spelled_out(tree, child, deeper)).join(" ")})"
    }
  }
}

fn redoes_held_work(expr: Expr<Op>) -> Bool {
  tree = read_expr(expr, describe).tree
  texts = List.filled_by(tree.nodes.size, at => spelled_out(tree, at))
  parts = subexpressions(expr)
  for at, part in parts {
    if part is not :let(_, _, _) or is_new_let(part) { continue }
    var body = at + 1
    while parts[body] is :let(_, _, _) { body = tree.nodes[body + 1].end }

    held: List<Text> = if tree.nodes[at + 1].behavior == :has_effects {
      []
    } else {
      [texts[at + 1], texts[body]]
    }

    for inner in tree.nodes[at + 1].end..tree.nodes[at].end {
      if held.has(texts[inner]) and written_cost(parts[inner]) > 0 { return true }
    }
  }

  false
}

fn is_new_let(expr: Expr<Op>) -> Bool { expr is :let(name, _, _) and name.starts_with(new_prefix) }

fn has_alias(expr: Expr<Op>) -> Bool {
  total(expr, each => Int(each is :let(_, :variable(_), _))) > 0
}

test "work that's done again would be noticed" {
  expect redoes_held_work(parse("(let r (root x) (let p (heavy r) (if c (root x) p)))"))
  expect redoes_held_work(parse("(let n 1 (let p (sum [i] n i) (sum [j] 1 j)))"))
  expect redoes_held_work(parse("(let p (let n 1 (heavy n)) (heavy 1))"))
  expect not redoes_held_work(parse("(let r (root x) (sum [x] n (root x)))"))
  expect not redoes_held_work(parse("(let a (tick) (let n 1 (+ (tick) 1)))"))
}

test "no work is done again in its name's scope, and no alias is left" (
  seed: u16,
  name_cost: NameCost,
  lifts: Bool,
) {
  for expr in reports(seed) {
    named = reused(expr, name_cost, lifts)
    expect not redoes_held_work(named)
    expect not has_alias(named)
  }
}

fn after_cascade(expr: Expr<Op>) -> Expr<Op> {
  input = read_expr(expr, describe)
  tree = with_steps(input.tree, find_cascade(input.tree)) else input.tree
  write_expr(remove_aliases(tree, find_aliases(tree), tree.symbols), input.ops, new_prefix)
}

// That's what keeps the time close to linear.
test "one cascade is enough for that, and changes no value, failure or effect" (seed: u16) {
  for expr in reports(seed) + layered_reports(seed) + [like_chains(seed, 1)] {
    once = after_cascade(expr)
    expect not redoes_held_work(once) and not has_alias(once)
    expect after_cascade(once) == once
    for world in 0..4 { expect run(once, world).outcome == run(expr, world).outcome }
  }
}

test "it finds the body of a name's value, however the names in that are written" {
  (start, later) = ("(let p (let w (let n 1 n) (heavy w))", each("(let m 1 m)", "1"))
  expect after_cascade(parse("{start} (heavy {later}))")) == parse("{start} p)")
}

test "it takes the largest copy, though a name holds part of that" {
  start = "(let h (if c (let a (root x) a) 0) (let d (root x)"
  expect after_cascade(parse("{start} (if c (let e (root x) e) 0)))")) == parse("{start} h))")

  first = "(let p (let v (root x) (heavy v))"
  expect after_cascade(parse("{first} (let w (root x) (heavy w)))")) == parse("{first} p)")
}

// Whether a let of the user's could still reach a copy, for half of what that would save. Where
// names are free, it asks the same of any two copies. It leaves out a first copy that a new name
// has moved, and any that uses a new name, since those are repeats only as the result is written.
fn misses_copy(expr: Expr<Op>, name_cost: Int, lifts: Bool) -> Bool {
  tree = read_expr(expr, describe).tree
  homes = find_meanings(tree).homes
  texts = List.filled_by(tree.nodes.size, at => spelled_out(tree, at))
  parts = subexpressions(expr)
  costs = parts.map(written_cost)
  var is_moved = List.filled(parts.size, false)
  for at in 1..parts.size {
    is_moved[at] = is_new_let(parts[at - 1]) or is_moved[tree.nodes[at].parent]
  }

  for later, text in texts {
    for first in 0..later {
      if texts[first] != text or costs[first] == 0 or costs[first] != costs[later] { continue }
      is_held =
        [first, later].any(at => tree.holder(at) is not none and not is_new_let(parts[at - 1]))
      uses_new_name = (subexpressions(parts[first]) + subexpressions(parts[later])).any(
        each => each is :variable(name) and name.starts_with(new_prefix)
      )
      if is_moved[first] or uses_new_name or (name_cost > 0 and not is_held) { continue }
      name_count = names_for_way(tree, homes, first, later, lifts) else continue
      if 2 * name_count * name_cost <= costs[first] { return true }
    }
  }

  false
}

// Returns how many new names must make way to bind the first copy above both, if that's safe.
fn names_for_way(tree: Tree, homes: [Int], first: Int, later: Int, lifts: Bool) -> Int? {
  var place = first, count = 0
  while tree.nodes[place].end <= later { place = tree.nodes[place].parent }
  is_harmless = tree.nodes[first].behavior == :harmless
  if homes[first] > place { return none }
  if tree.nodes[first].region > place and not (is_harmless and lifts) { return none }
  if is_harmless { return 0 }

  for at in place..first {
    node = tree.nodes[at]
    is_earlier_operand = node.end <= first < tree.nodes[node.parent].end
    if not is_earlier_operand or node.behavior == :harmless { continue }
    if homes[at] > place { return none }
    count += Int(tree.holder(at) is none)
  }

  count
}

test "a let that could have moved would be noticed" {
  expect misses_copy(parse("(list (let a (tick) (let r (root x) r)) (root x))"), 100, true)
  expect misses_copy(parse("(list (tick) (root x) (let r (root x) r))"), 5, true)
  expect not misses_copy(parse("(list (tick) (root x) (let r (root x) r))"), 6, true)
  expect not misses_copy(parse("(list (if c (let r (root x) r) 0) (root x))"), 1, true)
}

test "no let is left short of a copy that it could reach" (seed: u16, cost: NameCost, lifts: Bool) {
  for expr in reports(seed) {
    for name_cost in [u32(0), cost] {
      expect not misses_copy(reused(expr, name_cost, lifts), name_cost, lifts)
    }
  }
}

test "new names pay beside my own" (seed: u16, name_cost: NameCost, lifts: Bool) {
  for expr in reports(seed) + layered_reports(seed) + samples(seed) {
    named = reused(expr, name_cost, lifts)
    expect full_cost(named, name_cost, new_prefix) <= written_cost(expr)
    expect count_lets(named) - count_new_lets(named, new_prefix) <= count_lets(expr)
    expect names_pay(read_expr(named, describe).tree, name_cost, reuses_names: true)
  }
}

test "a new name pays, or its work has to keep its turn" (seed: u16, cost: NameCost, lifts: Bool) {
  for expr in layered_reports(seed) + reports(seed) {
    for reuses_names in [false, true] {
      options = Options {
        name_cost: cost,
        lifts_from_conditions: lifts,
        prefix: new_prefix,
        reuses_names,
      }

      named = read_expr(name_repeats(expr, describe, options), describe).tree
      expect not has_idle_name(named, cost)
    }
  }
}

// Names an expression with as few rounds as a large one has for its size, and tries every rule.
fn hurried(expr: Expr<Op>, rounds: Int, name_cost: u32) -> Expr<Op> {
  input = read_expr(expr, describe)
  tree = reuse_and_share(input.tree, Options { name_cost, reuses_names: true }, rounds)
  named = write_expr(tree, input.ops, new_prefix)
  for world in 0..4 { expect run(named, world).outcome == run(expr, world).outcome }
  expect not redoes_held_work(named) and not has_alias(named)
  expect not has_idle_name(read_expr(named, describe).tree, name_cost)
  expect full_cost(named, name_cost, new_prefix) <= written_cost(expr)
  named
}

test "the rules hold when the rounds run out" (seed: u16, name_cost: NameCost) {
  for expr in reports(seed) + layered_reports(seed) { _ = hurried(expr, seed % 2, name_cost) }
}

// Each step of b is like a's once its unused let has become an alias and gone. That let has one
// binder in it and another around it, so only a cascade gets more than one step further.
fn stubborn_chain(length: Int) -> Expr<Op> {
  lets = List.filled_by(length, n => {
    (a, b) = ("a{n}", if n == 0 { "a0" } else { "b{n}" })
    "(let a{n + 1} (sum [i] {a} y) (let b{n + 1} (sum [i] {b} (let u (sum [j] {b} y) y)) "
  })

  parse("{lets.join("")}(+ a{length} b{length}){"))".repeat(length)}")
}

test "such a chain is merged whole at any length, and keeps no alias" {
  length = each(12..26)
  lets = List.filled_by(length, n => "(let a{n + 1} (sum [i] a{n} y) ")
  expect hurried(stubborn_chain(length), 0, 1)
    == parse("{lets.join("")}(+ a{length} a{length}){")".repeat(length)}")
}

fn expect_merged(seed: u16, rounds: Int) {
  expr = like_chains(seed, 24)
  input = read_expr(expr, describe)
  tree = reuse_and_share(input.tree, Options { reuses_names: true }, rounds)
  named = write_expr(tree, input.ops, new_prefix)
  expect not has_alias(named)
  expect total(named, each => Int(each is :let(name, _, _) and name.starts_with("b"))) == 0
  expect run(named, 0).outcome == run(expr, 0).outcome
}

test "so is a chain of any shape whose own lets all become aliases" (seed: u16, has_round: Bool) {
  expect_merged(seed, Int(has_round))
}

test "that includes lets for a name whose value is a let, where the body is a copy first" {
  expect_merged(each(178, 1459), 1)
}

test "chains that give different parts of each step a name are merged when the rounds run out" {
  styles = [
    "(+ (root P) (/ P y))",
    "(+ (let v (root P) v) (/ P y))",
    "(let w (/ P y) (+ (root P) w))",
  ]
  (for_a, for_b) = each((0, 1), (1, 0), (0, 2), (1, 2))
  lets = List.filled_by(6, n => {
    value_b = styles[for_b].replace("P", if n == 0 { "a0" } else { "b{n}" })
    "(let a{n + 1} {styles[for_a].replace("P", "a{n}")} (let b{n + 1} {value_b} "
  })

  named = hurried(parse("{lets.join("")}(+ a6 b6){"))".repeat(6)}"), 1, 1)
  expect written_cost(named) == 6 * 12 + 1
}
