// Examples of `reuses_names`. A division costs 4 here, and `tick` stands for a random number.
import ../subexpr { Description, Options, name_repeats }
import ./language { Op, describe, parse, show }

fn with_dear_division(op: Op) -> Description {
  if op == :divide { Description { ..describe(op), cost: 4 } } else { describe(op) }
}

fn reused(text: Str, name_cost: u32 = 1, lifts_from_conditions: Bool = true) -> Text {
  options = Options { name_cost, lifts_from_conditions, reuses_names: true }
  show(name_repeats(parse(text), with_dear_division, options))
}

fn is_left_alone(text: Str, name_cost: u32 = 1) -> Bool { reused(text, name_cost) == text }

test "a name means its value, but only with the option" {
  text = "(let r (root x) (+ (heavy r) (heavy (root x))))"
  expect reused(text) == "(let r (root x) (let t1 (heavy r) (+ t1 t1)))"
  expect show(name_repeats(parse(text), with_dear_division))
    == "(let t1 (root x) (let r t1 (+ (heavy r) (heavy t1))))"
}

test "so does a name whose value costs nothing" {
  expect reused("(let n 1 (+ (heavy n) (heavy 1)))") == "(let n 1 (let t1 (heavy n) (+ t1 t1)))"
  expect reused("(let n 1 (let m 1 (+ (root m) (root n))))")
    == "(let n 1 (let m 1 (let t1 (root m) (+ t1 t1))))"
  expect reused("(let n (narrow x) (+ (heavy (narrow x)) (heavy n)))")
    == "(let n (narrow x) (let t1 (heavy (narrow x)) (+ t1 t1)))"
}

test "a copy becomes my name under any guard, whatever a name costs" {
  expect reused("(let r (/ a b) (+ r (if c (/ a b) 0)))", name_cost: 100)
    == "(let r (/ a b) (+ r (if c r 0)))"
  expect reused("(let r (/ a b) (rescue (/ a b) (sum [i] n (/ a b))))", name_cost: 100)
    == "(let r (/ a b) (rescue r (sum [i] n r)))"
}

test "a copy that costs nothing as it's written stays" {
  expect is_left_alone("(let n 1 (+ n 1))", name_cost: each(0, 1, 100))
  expect reused("(let r (root x) (let g (f r) (+ (f r) (f (root x)))))")
    == "(let r (root x) (let g (f r) (+ (f r) g)))"
}

test "the largest copy goes first, with the lets inside it" {
  expect reused("(let r (root x) (let p (heavy r) (heavy (root x))))")
    == "(let r (root x) (let p (heavy r) p))"
  expect reused("(let h (if c (let a (root x) a) 0) (let d (root x) (if c (let e (root x) e) 0)))")
    == "(let h (if c (let a (root x) a) 0) (let d (root x) h))"
}

test "a copy is found once the aliases inside it have gone" {
  expect reused("(let r (root x) (let p (heavy r) (heavy (let e (root x) e))))")
    == "(let r (root x) (let p (heavy r) p))"
}

test "a name whose value is a let holds that let's body" {
  expect reused("(let p (let n 1 (heavy n)) (+ p (heavy 1)))", name_cost: 100)
    == "(let p (let n 1 (heavy n)) (+ p p))"
}

test "a name whose value has effects stands only for itself" {
  expect reused("(let a (tick) (let b a (list (heavy a) (heavy b) (tick))))")
    == "(let a (tick) (let t1 (heavy a) (list t1 t1 (tick))))"
  expect is_left_alone("(let a (tick) (let b (tick) (list (heavy a) (heavy b) (heavy (tick)))))")
}

test "aliases go, and my other lets stay even if they're unused" {
  expect reused("(let a x (let b (let c a c) (+ a b)))") == "(+ x x)"
  expect reused("(let p (heavy x) (let q (heavy x) (let u 1 (let v (rate) q))))")
    == "(let p (heavy x) (let u 1 (let v (rate) p)))"
  expect reused("(let p (heavy x) (let n 1 (let m 1 (heavy x))))")
    == "(let p (heavy x) (let n 1 (let m 1 p)))"
}

test "a binder that would capture a variable is renamed" {
  expect reused("(let r (heavy x) (sum [r] n (+ r (heavy x))))")
    == "(let r (heavy x) (sum [r_1] n (+ r_1 r)))"
  expect reused("(let a x (sum [x] n (+ a x)))") == "(sum [x_1] n (+ x x_1))"
}

test "lookalikes with different binders are no copies" {
  expect is_left_alone("(let r (heavy x) (sum [x] n (+ r (heavy x))))")
  expect is_left_alone("(sum [i] n (let r (heavy i) (sum [i] n (+ r (heavy i)))))")
  expect reused("(let r (sum [j] n j) (+ (sum [i] n (+ i r)) (sum [k] n (+ k (sum [j] n j)))))")
    == "(let r (sum [j] n j) (let t1 (sum [i] n (+ i r)) (+ t1 t1)))"
}
