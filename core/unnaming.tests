import ../subexpr { Options }
import ../tests/language { describe, parse, show }
import ../tests/measuring { count_nodes }
import ../tests/running { run }
import ../tests/samples { samples }
import ./reading { read_expr }
import ./sharing { share }
import ./writing { write_expr }

// The lets whose names start with t count as the package's own.
fn unnamed(text: Str) -> Text {
  input = read_expr(parse(text), describe)
  var symbols = input.tree.symbols
  for node in input.tree.nodes {
    :let(binder) = node.label else continue
    if symbols.names[binder]?.starts_with("t") == true { symbols.names[binder] = none }
  }

  tree = Tree(input.tree.nodes.map(node => node.label), symbols)
  show(write_expr(without_new_names(tree), input.ops, "t"))
}

test "new names are written out, and mine stay" {
  expect unnamed("(let t1 (rate) (let t2 (heavy t1) (list t2 (let u t1 t2))))")
    == "(list (heavy (rate)) (let u (rate) (heavy (rate))))"
  expect unnamed("(let t1 (sum [i] n (let a i a)) (+ t1 t1))")
    == "(+ (sum [i] n (let a i a)) (sum [i] n (let a i a)))"
}

test "a name stays only if it has to be ahead of one of my lets" {
  expect unnamed("(let t1 (tick) (let r (rate) (let t2 (root x) (list t1 r t2 t2))))")
    == "(let t1 (tick) (let r (rate) (list t1 r (root x) (root x))))"
  expect unnamed("(let t1 (tick) (let r (heavy x) (list t1 r)))")
    == "(let r (heavy x) (list (tick) r))"
  expect unnamed("(let t1 (rate) (let r (root t1) (list r t1)))")
    == "(let r (root (rate)) (list r (rate)))"
}

test "a name stays if its first use is under a guard" {
  text = "(let t1 (rate) (list (if c t1 0) (root t1) (root t1)))"
  expect unnamed("(let t1 (rate) (let t2 (root t1) (list (if c t1 0) t2 t2)))") == text
}

test "any naming can be undone, if none of my lets has moved" (seed: u16, lifts: Bool) {
  for expr in samples(seed) {
    input = read_expr(expr, describe)
    named = share(input.tree, Options { lifts_from_conditions: lifts })
    plain = write_expr(without_new_names(named), input.ops, "t")
    expect count_nodes(plain) == count_nodes(expr)
    expect run(plain, 0) == run(expr, 0)
  }
}
