import ../tests/language { describe, parse, show }
import ./reading { read_expr }

test "an expression is written as it was read, shadowing and all" {
  expr = parse(
    each(
      "x",
      "(list 1 (tick) (list))",
      "(let x x (+ x (let x x x)))",
      "(+ (sum [i] i (sum [i] i i)) i)",
      "(switch [a b] a (+ a b) (+ a b))",
      "(until [i] i i i)",
      "(pair [a a] a a)",
    )
  )

  input = read_expr(expr, describe)
  expect write_expr(input.tree, input.ops, "t") == expr
}

// Gives the binders other names, as if their variables had been moved, and writes the result.
fn respelled(text: Str, take names: List<Text?>) -> Text {
  input = read_expr(parse(text), describe)
  var symbols = input.tree.symbols
  symbols.names = names
  show(write_expr(Tree(input.tree.nodes.map(node => node.label), symbols), input.ops, "t"))
}

test "a binder with no name gets one that the expression doesn't use" {
  expect respelled("(let a b (let c a c))", [none, "t2", none]) == "(let t1 t2 (let t3 t1 t3))"
}

test "only a binder that would capture a variable is renamed" {
  expect respelled("(sum [a] 1 (+ a b))", ["x", "x"]) == "(sum [x_1] 1 (+ x_1 x))"
  expect respelled("(let a 1 (let b 2 (+ a b)))", ["x", "x"]) == "(let x 1 (let x_1 2 (+ x x_1)))"
  expect respelled("(sum [a] b a)", ["x", "x"]) == "(sum [x] x x)"
  expect respelled("(sum [a] c b)", ["x", "x_1", "x"]) == "(sum [x_2] x_1 x)"
  expect respelled("(let a 1 (let b 2 (let c 3 (+ b a))))", ["x", "x", "x"])
    == "(let x 1 (let x_2 2 (let x_1 3 (+ x_2 x))))"
}
