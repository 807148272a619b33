import random
import ../subexpr { Expr }
import ../tests/language { Op, describe, parse, show }
import ../tests/measuring { subexpressions }
import ../tests/running { run }
import ../tests/samples { reports, samples }
import ./reading { read_expr }
import ./writing { write_expr }

fn replaced(expr: Expr<Op>) -> Expr<Op> {
  input = read_expr(expr, describe)
  write_expr(replace_copies(input.tree, :past_lets) else input.tree, input.ops, "t")
}

fn is_copy(value: Str, later: Str) -> Bool {
  show(replaced(parse("(let p {value} {later})"))) == "(let p {value} p)"
}

test "a let that can't fail is no part of a copy" {
  expect is_copy("(heavy (root x))", "(heavy (let v (root x) v))")
  expect is_copy("(heavy (let v (root x) v))", "(heavy (root x))")
  expect is_copy("(+ (root x) (rate))", "(+ (let r (rate) (root x)) (rate))")
  expect is_copy("(if c (heavy x) 0)", "(if c (let h (heavy x) h) 0)")
}

test "one that might is" {
  expect not is_copy("(heavy x)", "(heavy (let u (rate) x))")
  expect not is_copy("(if c (root x) 0)", "(if c (let v (root x) v) 0)")
  expect not is_copy("(rescue (let u (rate) x) 0)", "(rescue x 0)")
  expect not is_copy("(heavy x)", "(heavy (let u (tick) x))")
}

test "a whole chain is followed at once, though its lets hold binders" {
  first = "(let a (let u (sum [i] x i) (root x)) (let b (sum [j] a j)"
  expect show(replaced(parse("{first} (let c (root x) (sum [k] c k))))")))
    == "{first} (let c a b)))"
}

test "a binder inside an unused let is no other binder" {
  text = "(sum [i] n (let r (heavy i) (let u (sum [j] n (heavy j)) r)))"
  expect show(replaced(parse(text))) == text
}

// Puts lets around some parts, for that part or for any other.
fn with_lets(expr: Expr<Op>, values: [Expr<Op>], edit rng: random.Rng) -> Expr<Op> {
  inner: Expr<Op> = match expr {
    :variable(_) => expr
    :let(name, value, body) =>
      :let(name, with_lets(value, values, edit rng), with_lets(body, values, edit rng))
    :apply(op, names, parts) =>
      :apply(op, names, parts.map(part => with_lets(part, values, edit rng)))
  }

  match rng.below(20) {
    0 => :let("v", inner, :variable("v"))
    1 => :let("u", values[rng.below(values.size)], inner)
    else => inner
  }
}

test "replacing such copies changes no value, failure or effect" (seed: u16) {
  var rng = random.new(seed)
  for plain in reports(seed) + samples(seed) {
    parts = subexpressions(plain)
    values = List.filled_by(3, _ => parts[rng.below(parts.size)])
    expr = Expr.let("p", with_lets(plain, values, edit rng), with_lets(plain, values, edit rng))
    for world in 0..6 {
      expect run(replaced(expr), world).outcome == run(expr, world).outcome
    }
  }
}
