import ../tests/language { describe, parse, show }
import ./reading { read_expr }
import ./writing { write_expr }

// The lets whose names start with t count as the package's own.
fn taken_back(text: Str) -> Text? {
  input = read_expr(parse(text), describe)
  var symbols = input.tree.symbols
  for edit name in symbols.names {
    if name?.starts_with("t") == true { name = none }
  }

  tree = Tree(input.tree.nodes.map(node => node.label), symbols)
  show(write_expr(try without_stranded_names(tree, 100), input.ops, "t"))
}

test taken_back {
  // Its own work has been done before.
  "(+ (rate) (let t (rate) x))"              => "(+ (rate) x)"
  "(+ (rate) (let t (rate) (if c t 0)))"     => "(+ (rate) (if c (rate) 0))"
  "(+ (if c (rate) 0) (let t (rate) x))"     => none
  "(+ (tick) (let t (tick) x))"              => none
  // The work ahead of its use has.
  "(+ (rate) (let t (root x) (+ (rate) t)))" => "(+ (rate) (+ (rate) (root x)))"
  "(let t (root x) (+ (rate) t))"            => none
  // That has, but only by the name's own value.
  "(let t (+ (root x) (rate)) (+ (rate) t))" => none
}
