// Tries the rules for `reuses_names` on random expressions.
import ../core/reading { read_expr }
import ../core/tree { Binder, Tree }
import ../subexpr { Expr, Options, name_repeats }
import ./language { Op, describe, parse }
import ./measuring { count_lets, count_operators, subexpressions, written_cost }
import ./paying { names_pay, new_prefix }
import ./running { run }
import ./samples { reports, samples }

type NameCost = u32 where it <= 12

fn reused(expr: Expr<Op>, name_cost: u32, lifts_from_conditions: Bool) -> Expr<Op> {
  options = Options { name_cost, lifts_from_conditions, prefix: new_prefix, reuses_names: true }
  name_repeats(expr, describe, options)
}

test "reusing names keeps the value, the failure and the effects" (seed: u16, lifts: Bool) {
  for expr in reports(seed) + samples(seed) {
    named = reused(expr, u32(seed % 4), lifts)
    expect count_operators(named, :has_effects) == count_operators(expr, :has_effects)
    for world in 0..4 {
      (before, after) = (run(expr, world), run(named, world))
      expect after.outcome == before.outcome
      expect lifts or before.had_failure or after.work <= before.work
    }
  }
}

// Writes a subtree out in full, with each name as its value. `inner` has the binders of the
// operators that have been entered.
fn spelled_out(tree: Tree, at: Int, inner: List<Binder> = []) -> Text {
  node = tree.nodes[at]
  if node.behavior == :has_effects { return "effect:{at}" }
  match node.label {
    :variable(binder) => {
      owner = tree.nodes.find_where(each => each.label == :let(binder))
      if owner is some(let_at) { return spelled_out(tree, let_at + 1, inner) }
      if inner.find_last_where(each => each == binder) is some(i) {
        "in:{i}"
      } else {
        "out:{binder}"
      }
    }
    :let(_) => "(let {tree.children(at).map(child => spelled_out(tree, child, inner)).join(" ")})"
    :apply(operator, first) => {
      deeper = inner + List.filled_by(tree.symbols.name_count(node.label), i => first + i)
      "({operator} {tree.children(at).map(child => spelled_out(tree, child, deeper)).join(" ")})"
    }
  }
}

fn redoes_held_work(expr: Expr<Op>) -> Bool {
  tree = read_expr(expr, describe).tree
  texts = List.filled_by(tree.nodes.size, at => spelled_out(tree, at))
  parts = subexpressions(expr)
  for at, part in parts {
    if part is not :let(_, _, _) or is_new_let(part) { continue }
    for inner in tree.nodes[at + 1].end..tree.nodes[at].end {
      if texts[inner] == texts[at + 1] and written_cost(parts[inner]) > 0 { return true }
    }
  }

  false
}

fn is_new_let(expr: Expr<Op>) -> Bool { expr is :let(name, _, _) and name.starts_with(new_prefix) }

test "work that's done again would be noticed" {
  expect redoes_held_work(parse("(let r (root x) (let p (heavy r) (if c (root x) p)))"))
  expect redoes_held_work(parse("(let n 1 (let p (sum [i] n i) (sum [j] 1 j)))"))
  expect not redoes_held_work(parse("(let r (root x) (sum [x] n (root x)))"))
  expect not redoes_held_work(parse("(let a (tick) (let n 1 (+ (tick) 1)))"))
}

test "no work is done again in its name's scope, and no alias is left" (
  seed: u16,
  name_cost: NameCost,
  lifts: Bool,
) {
  for expr in reports(seed) {
    named = reused(expr, name_cost, lifts)
    expect not redoes_held_work(named)
    expect not subexpressions(named).any(each => each is :let(_, :variable(_), _))
  }
}

test "new names pay beside my own" (seed: u16, name_cost: NameCost, lifts: Bool) {
  for expr in reports(seed) + samples(seed) {
    named = reused(expr, name_cost, lifts)
    new_count = subexpressions(named).count(is_new_let)
    expect written_cost(named) + new_count * name_cost <= written_cost(expr)
    expect count_lets(named) - new_count <= count_lets(expr)
    expect names_pay(read_expr(named, describe).tree, name_cost, reuses_names: true)
  }
}
