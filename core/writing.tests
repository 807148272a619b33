import random
import ../tests/language { Op, describe, parse, show }
import ../tests/samples { samples }
import ./reading { read_expr }
import ./tree { Label, Symbols }

test "an expression is written as it was read, shadowing and all" {
  expr = parse(
    each(
      "x",
      "(list 1 (tick) (list))",
      "(let x x (+ x (let x x x)))",
      "(+ (sum [i] i (sum [i] i i)) i)",
      "(switch [a b] a (+ a b) (+ a b))",
      "(until [i] i i i)",
      "(pair [a a] a a)",
    )
  )

  input = read_expr(expr, describe)
  expect write_expr(input.tree, input.ops, "t") == expr
}

// Gives every binder with a name of one letter the name x, as if its variables had been moved, and
// writes the result.
fn respelled(text: Str) -> Text {
  input = read_expr(parse(text), describe)
  var symbols = input.tree.symbols
  for edit name in symbols.names {
    if name?.size == 1 { name = "x" }
  }

  show(write_expr(Tree(input.tree.nodes.map(node => node.label), symbols), input.ops, "t"))
}

test "a binder with no name gets one that the expression doesn't use" {
  labels: List<Label> = [:let(0), :variable(1), :let(2), :variable(0), :variable(2)]
  tree = Tree(labels, Symbols { names: [none, "t2", none] })
  expect show(write_expr<Op>(tree, [], "t")) == "(let t1 t2 (let t3 t1 t3))"
}

test "only a binder that would capture a variable is renamed" {
  expect respelled("(sum [a] 1 (+ a b))") == "(sum [x_1] 1 (+ x_1 x))"
  expect respelled("(let a 1 (let b 2 (+ a b)))") == "(let x 1 (let x_1 2 (+ x x_1)))"
  expect respelled("(sum [a] b a)") == "(sum [x] x x)"
  expect respelled("(sum [a] x_1 b)") == "(sum [x_2] x_1 x)"
  expect respelled("(let a 1 (let b 2 (let c 3 (+ b a))))")
    == "(let x 1 (let x_2 2 (let x_1 3 (+ x_2 x))))"
}

test "any expression is written as it was read" (seed: u16) {
  for expr in samples(seed) {
    input = read_expr(expr, describe)
    expect write_expr(input.tree, input.ops, "t") == expr
  }
}

// The run-time checks end before the result is spelled, so only tests would see a capture.
test "each variable keeps its binder, whatever names the binders ask for" (seed: u16) {
  var rng = random.new(seed)
  for expr in samples(seed) {
    input = read_expr(expr, describe)
    var symbols = input.tree.symbols
    for node in input.tree.nodes {
      for i in 0..symbols.name_count(node.label) {
        is_unnamed = node.label is :let(_) and rng.chance(0.3)
        name = rng.choice(["x", "y", "t1", "t2", "x_1", "x_2", "x_1_1"])
        symbols.names[node.label.first_binder() + i] = if is_unnamed { none } else { name }
      }
    }

    labels = input.tree.nodes.map(node => node.label)
    for prefix in ["t", "x_"] {
      written = write_expr(Tree(labels, symbols), input.ops, prefix)
      expect read_expr(written, describe).tree.nodes.map(node => node.label) == labels
    }
  }
}
