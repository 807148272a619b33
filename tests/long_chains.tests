// Tries `reuses_names` when the rounds run out, as they do for a long chain in a large expression.
import ../core/reading { read_expr }
import ../core/reusing { reuse_and_share }
import ../core/writing { write_expr }
import ../subexpr { Expr, Options }
import ./chains { like_chains }
import ./holding { has_alias, redoes_held_work }
import ./language { Op, describe, parse }
import ./measuring { full_cost, total, written_cost }
import ./paying { has_idle_name, new_prefix }
import ./running { run }
import ./samples { NameCost, layered_reports, reports }

// Names an expression with as few rounds as a large one has for its size, and tries every rule.
fn hurried(expr: Expr<Op>, rounds: Int, name_cost: u32) -> Expr<Op> {
  input = read_expr(expr, describe)
  tree = reuse_and_share(input.tree, Options { name_cost, reuses_names: true }, rounds)
  named = write_expr(tree, input.ops, new_prefix)
  for world in 0..4 { expect run(named, world).outcome == run(expr, world).outcome }
  expect not redoes_held_work(named) and not has_alias(named)
  expect not has_idle_name(read_expr(named, describe).tree, name_cost)
  expect full_cost(named, name_cost, new_prefix) <= written_cost(expr)
  named
}

test "the rules hold when the rounds run out" (seed: u16, name_cost: NameCost) {
  for expr in reports(seed) + layered_reports(seed) { _ = hurried(expr, seed % 2, name_cost) }
}

// Each step of b is like a's once its unused let has become an alias and gone. That let has one
// binder in it and another around it, so only a cascade gets more than one step further.
fn stubborn_chain(length: Int) -> Expr<Op> {
  lets = List.filled_by(length, n => {
    (a, b) = ("a{n}", if n == 0 { "a0" } else { "b{n}" })
    "(let a{n + 1} (sum [i] {a} y) (let b{n + 1} (sum [i] {b} (let u (sum [j] {b} y) y)) "
  })

  parse("{lets.join("")}(+ a{length} b{length}){"))".repeat(length)}")
}

test "such a chain is merged whole at any length, and keeps no alias" {
  length = each(12..26)
  lets = List.filled_by(length, n => "(let a{n + 1} (sum [i] a{n} y) ")
  expect hurried(stubborn_chain(length), 0, 1)
    == parse("{lets.join("")}(+ a{length} a{length}){")".repeat(length)}")
}

fn expect_merged(seed: u16, rounds: Int) {
  expr = like_chains(seed, 24)
  input = read_expr(expr, describe)
  tree = reuse_and_share(input.tree, Options { reuses_names: true }, rounds)
  named = write_expr(tree, input.ops, new_prefix)
  expect not has_alias(named)
  expect total(named, each => Int(each is :let(name, _, _) and name.starts_with("b"))) == 0
  expect run(named, 0).outcome == run(expr, 0).outcome
}

test "so is a chain of any shape whose own lets all become aliases" (seed: u16, has_round: Bool) {
  expect_merged(seed, Int(has_round))
}

test "that includes lets for a name whose value is a let, where the body is a copy first" {
  expect_merged(each(178, 1459), 1)
}

test "chains that give different parts of each step a name are merged when the rounds run out" {
  styles = [
    "(+ (root P) (/ P y))",
    "(+ (let v (root P) v) (/ P y))",
    "(let w (/ P y) (+ (root P) w))",
  ]
  (for_a, for_b) = each((0, 1), (1, 0), (0, 2), (1, 2))
  lets = List.filled_by(6, n => {
    value_b = styles[for_b].replace("P", if n == 0 { "a0" } else { "b{n}" })
    "(let a{n + 1} {styles[for_a].replace("P", "a{n}")} (let b{n + 1} {value_b} "
  })

  named = hurried(parse("{lets.join("")}(+ a6 b6){"))".repeat(6)}"), 1, 1)
  expect written_cost(named) == 6 * 12 + 1
}
