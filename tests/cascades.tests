// Tries the one pass that finds every copy of the user's names that's left.
import ../core/aliases { find_aliases, remove_aliases }
import ../core/cascading { find_cascade, with_steps }
import ../core/reading { read_expr }
import ../core/writing { write_expr }
import ../subexpr { Expr }
import ./chains { like_chains }
import ./holding { has_alias, redoes_held_work }
import ./language { Op, describe, parse }
import ./paying { new_prefix }
import ./running { run }
import ./samples { layered_reports, reports }

fn after_cascade(expr: Expr<Op>) -> Expr<Op> {
  input = read_expr(expr, describe)
  tree = with_steps(input.tree, find_cascade(input.tree)) else input.tree
  write_expr(remove_aliases(tree, find_aliases(tree), tree.symbols), input.ops, new_prefix)
}

// That's what keeps the time close to linear.
test "one cascade leaves no copy or alias, and changes no value, failure or effect" (seed: u16) {
  for expr in reports(seed) + layered_reports(seed) + [like_chains(seed, 1)] {
    once = after_cascade(expr)
    expect not redoes_held_work(once) and not has_alias(once)
    expect after_cascade(once) == once
    for world in 0..4 { expect run(once, world).outcome == run(expr, world).outcome }
  }
}

test "it finds the body of a name's value, however the names in that are written" {
  (start, later) = ("(let p (let w (let n 1 n) (heavy w))", each("(let m 1 m)", "1"))
  expect after_cascade(parse("{start} (heavy {later}))")) == parse("{start} p)")
}

test "it takes the largest copy, though a name holds part of that" {
  start = "(let h (if c (let a (root x) a) 0) (let d (root x)"
  expect after_cascade(parse("{start} (if c (let e (root x) e) 0)))")) == parse("{start} h))")

  first = "(let p (let v (root x) (heavy v))"
  expect after_cascade(parse("{first} (let w (root x) (heavy w)))")) == parse("{first} p)")
}
