import ../tests/language { show }
import ../tests/trees { read_with_new_names }
import ./writing { write_expr }

fn taken_back(text: Str) -> Text? {
  input = read_with_new_names(text)
  show(write_expr(try take_back_stranded(input.tree, 100), input.ops, "t"))
}

test taken_back {
  // Its own work has been done before.
  "(+ (rate) (let t (rate) x))"              => "(+ (rate) x)"
  "(+ (rate) (let t (rate) (if c t 0)))"     => "(+ (rate) (if c (rate) 0))"
  "(+ (if c (rate) 0) (let t (rate) x))"     => none
  "(+ (tick) (let t (tick) x))"              => none
  // The work ahead of its use has.
  "(+ (rate) (let t (root x) (+ (rate) t)))" => "(+ (rate) (+ (rate) (root x)))"
  "(let t (root x) (+ (rate) t))"            => none
  // That has, but only by the name's own value.
  "(let t (+ (root x) (rate)) (+ (rate) t))" => none
}
