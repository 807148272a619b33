// Examples of which names pay. A division costs 4 here.
import ../subexpr { Description, Options, name_repeats }
import ./language { Op, describe, parse, show }

fn with_dear_division(op: Op) -> Description {
  if op == :divide { Description { ..describe(op), cost: 4 } } else { describe(op) }
}

fn named(text: Str, name_cost: u32 = 1) -> Text {
  show(name_repeats(parse(text), with_dear_division, Options { name_cost }))
}

test "a name goes if the names inside it leave it saving less than it costs" {
  expect named("(list (+ (heavy x) 1) (+ (heavy x) 1) (heavy x))", name_cost: 3)
    == "(let t1 (heavy x) (list (+ t1 1) (+ t1 1) t1))"
}

test "a name goes if they leave it saving nothing, and stays if it still pays" {
  expect named("(+ (+ (f (root x)) (f (root x))) (root x))")
    == "(let t1 (root x) (+ (+ (f t1) (f t1)) t1))"
  expect named("(+ (+ (heavy (root x)) (heavy (root x))) (root x))")
    == "(let t1 (root x) (+ (let t2 (heavy t1) (+ t2 t2)) t1))"
}
