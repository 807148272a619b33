// Examples of inlining trivial names. `f` stands for any harmless operator that costs nothing.
import ../subexpr { Description, inline_names, name_repeats }
import ./calling { inlined, is_not_inlined }
import ./language { Op, describe, parse, show }

fn with_cost(op: Op, changed: Op, cost: u32) -> Description {
  if op == changed { Description { ..describe(op), cost } } else { describe(op) }
}

fn inlined_with_cost(text: Str, changed: Op, cost: u32) -> Text {
  show(inline_names(parse(text), op => with_cost(op, changed, cost)))
}

test "a literal or a variable goes to every use" {
  expect inlined("(let n 12 (+ (heavy (/ r n)) n))") == "(+ (heavy (/ r 12)) 12)"
  expect inlined("(let b a (let c b (+ b (* c c))))") == "(+ a (* a a))"
  expect inlined("(let a (tick) (let b a (+ b b)))") == "(let a (tick) (+ a a))"
}

test "a use may be under a condition or a handler, or in a loop or a function" {
  expect inlined("(let n 12 (sum [i] m (if c n i)))") == "(sum [i] m (if c 12 i))"
  expect inlined("(let p (f x) (handle [e] (root p) (+ e p)))")
    == "(handle [e] (root (f x)) (+ e (f x)))"
  expect inlined("(let p (f x) (lambda [i] p))") == "(lambda [i] (f x))"
}

test "a trivial value costs nothing in all" {
  expect inlined("(let p (f row) (+ p p))") == "(+ (f row) (f row))"
  expect is_not_inlined("(let s (+ a b) (+ s s))")
  expect is_not_inlined("(let s (f (heavy a)) (+ s s))")
  expect inlined_with_cost("(let n 12 (+ n n))", :number(12), 1) == "(let n 12 (+ n n))"
}

test "it has at most three nodes, once its trivial names are written out" {
  expect inlined("(let a 1 (let b (f a) (let c (f b) (let d (f c) (list a b c d d)))))")
    == "(let d (f (f (f 1))) (list 1 (f 1) (f (f 1)) d d))"
  expect inlined("(let a (f 1) (let b (f a) (let c (f b) (list a b c c))))")
    == "(let c (f (f (f 1))) (list (f 1) (f (f 1)) c c))"
  expect inlined("(let a (f 1) (let b (f a x) (+ b b)))") == "(let b (f (f 1) x) (+ b b))"
  expect is_not_inlined("(let a (f x y z) (+ a a))")
}

test "it holds no operator that binds a name" {
  text = each("(let g (lambda [i] i) (+ g g))", "(let g (f (lambda [i] 1)) (sum [j] n g))")
  expect inlined_with_cost(text, :lambda, 0) == text
}

test "it holds no let, but those that go don't count" {
  expect inlined("(let a (let b 1 (f b b)) (+ a a))") == "(+ (f 1 1) (f 1 1))"
  expect inlined("(let a (f (let b x (let c b c))) (+ a a))") == "(+ (f x) (f x))"
  expect inlined("(let a (let u (heavy x) 1) (+ a a))") == "(+ 1 1)"
  expect inlined("(let a (let u (heavy x) (let v (f u) y)) (+ a a))") == "(+ y y)"
  expect is_not_inlined("(let a (let u (narrow x) 1) (+ a a))")
}

test "a value that can fail or has effects isn't trivial, even if it costs nothing" {
  expect is_not_inlined("(let a (narrow x) (if c a 0))")
  expect is_not_inlined("(let a (narrow x) (rescue a a))")
  expect is_not_inlined("(let a (f (narrow x)) (list (tick) a a))")
  expect is_not_inlined("(let a (narrow x) (+ a a))")
  expect inlined("(let a (narrow x) (+ a 1))") == "(+ (narrow x) 1)"

  text = each("(let a (tick) (+ a a))", "(let a (tick) (sum [i] n a))", "(let a (tick) 1)")
  expect inlined_with_cost(text, :tick, 0) == text
}

test "other names are judged on the uses that are left" {
  expect inlined("(let k 12 (let p (f k x) (let s (+ a k) (list p p s))))")
    == "(list (f 12 x) (f 12 x) (+ a 12))"
  expect inlined("(let h (heavy x) (let p (f h) (+ p p)))") == "(let h (heavy x) (+ (f h) (f h)))"
  expect inlined("(let h (heavy x) (let p (f h) (sum [i] n p)))")
    == "(let h (heavy x) (sum [i] n (f h)))"
  expect inlined("(let h (heavy x) (let p (f h) (+ p 1)))") == "(+ (f (heavy x)) 1)"
  expect inlined("(let r (root x) (let p (f r r) (+ r 1)))") == "(+ (root x) 1)"
  expect inlined("(let r (root x) (let p r (if c p 0)))") == "(let r (root x) (if c r 0))"
}

test "a binder that would capture any of the copies is renamed" {
  expect inlined("(let a (f i) (list a (sum [i] a (+ a i)) (lambda [i] i)))")
    == "(list (f i) (sum [i_1] (f i) (+ (f i) i_1)) (lambda [i] i))"
  expect inlined("(let a x (let x 1 (list a a x x)))") == "(list x x 1 1)"
}

test "columns that name their constants can then share their work" {
  columns = "(list (let n 12 (+ (heavy (/ r n)) n)) (let n 12 (* (heavy (/ r n)) n)))"
  plain = inlined_with_cost(columns, :divide, 4)
  expect plain == "(list (+ (heavy (/ r 12)) 12) (* (heavy (/ r 12)) 12))"
  expect show(name_repeats(parse(plain), op => with_cost(op, :divide, 4)))
    == "(let t1 (heavy (/ r 12)) (list (+ t1 12) (* t1 12)))"
}
