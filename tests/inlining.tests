import ./calling { inlined, is_not_inlined }

test "a harmless name that's used once is inlined, even into a branch" {
  expect inlined("(let a (+ x y) (* a 2))") == "(* (+ x y) 2)"
  expect inlined("(let a (+ x y) (let b (heavy a) (if (tick) b 0)))")
    == "(if (tick) (heavy (+ x y)) 0)"
  expect inlined("(let a (heavy x) a)") == "(heavy x)"
  expect is_not_inlined("(let a (+ x y) (* a a))")
}

test "work isn't moved into a loop" {
  expect is_not_inlined("(let a (heavy x) (sum [i] n a))")
  expect inlined("(let a (heavy x) (sum [i] a i))") == "(sum [i] (heavy x) i)"
  expect inlined("(sum [i] n (let a (heavy i) (+ a 1)))") == "(sum [i] n (+ (heavy i) 1))"
}

test "an unused name is removed only if it's harmless" {
  expect inlined("(let a (heavy x) 1)") == "1"
  expect is_not_inlined("(let a (/ x y) 1)")
  expect is_not_inlined("(let a (if c (print x) 0) 1)")
}

test "a use in a value that's removed doesn't count" {
  expect inlined("(let a (heavy x) (let b (+ a a) 1))") == "1"
  expect inlined("(let a (heavy x) (let b (+ a a) a))") == "(heavy x)"
}

test "a binder that would capture an inlined variable is renamed" {
  expect inlined("(let a (heavy x) (pair [x y] 1 (+ a x)))") == "(pair [x_1 y] 1 (+ (heavy x) x_1))"
  expect inlined("(let a x (let x (tick) (list x x a)))") == "(let x_1 (tick) (list x_1 x_1 x))"
}

test "a value that can fail or has effects is inlined if it keeps its turn" {
  expect inlined("(let a (/ x y) (+ (heavy z) a))") == "(+ (heavy z) (/ x y))"
  expect inlined("(let a (tick) (let b (/ x y) (list a b (tick))))")
    == "(list (tick) (/ x y) (tick))"
  expect inlined("(let a (tick) (let b (/ a y) (if b 1 0)))") == "(if (/ (tick) y) 1 0)"
  expect inlined("(let a (tick) (let b (/ x y) (+ b a)))") == "(let a (tick) (+ (/ x y) a))"
  expect is_not_inlined("(let a (/ x y) (+ (tick) a))")
  expect is_not_inlined("(let a (/ x y) (+ (root z) a))")
  expect is_not_inlined("(let a (tick) (let b (print 1) (list a b b)))")
}

test "it isn't inlined where it might be skipped, repeated or caught" {
  expect is_not_inlined("(let a (/ x y) (if c a 0))")
  expect is_not_inlined("(let a (tick) (sum [i] n a))")
  expect is_not_inlined("(let a (/ x y) (rescue a 0))")
  expect inlined("(let a (/ x y) (let b (heavy a) (if c b 0)))")
    == "(let a (/ x y) (if c (heavy a) 0))"
}

test "a use inside an inlined value comes after the uses that the value was moved past" {
  expect inlined("(let a (tick) (let b (print 1) (let c (/ a y) (+ b c))))")
    == "(let a (tick) (+ (print 1) (/ a y)))"
}

test "a value isn't inlined into a handler, or an operand that an effect comes before" {
  expect is_not_inlined("(let a (/ x y) (handle [e] a e))")
  expect is_not_inlined("(let a (/ x y) (handle [e] x a))")
  expect is_not_inlined("(let a (/ x y) (log c a))")
  expect inlined("(let a (/ x y) (log a c))") == "(log (/ x y) c)"
}

test "work that can fail is kept and isn't passed, even if it's free or has no operands" {
  expect is_not_inlined("(let a (narrow x) 1)")
  expect is_not_inlined("(let a (rate) 1)")
  expect is_not_inlined("(let a (tick) (+ (narrow x) a))")
  expect is_not_inlined("(let a (tick) (+ (rate) a))")
}

test "two names that are spelled alike are both renamed if they would capture" {
  expect inlined("(let a (heavy x) (pair [x x] 1 (+ a x)))")
    == "(pair [x_2 x_1] 1 (+ (heavy x) x_1))"
  expect inlined("(let a (heavy e) (handle [e] 1 (+ a e)))") == "(handle [e_1] 1 (+ (heavy e) e_1))"
}

test "no work is moved into a function's body, though the function itself may move" {
  expect is_not_inlined("(let a (heavy x) (lambda [i] a))")
  expect is_not_inlined("(let a (tick) (lambda [i] a))")
  expect inlined("(let f (lambda [i] (print (+ i x))) (let x 1 (call f (+ x x))))")
    == "(call (lambda [i] (print (+ i x))) (+ 1 1))"
  expect inlined("(let f (lambda [i] (print (+ i x))) (let x (heavy 1) (call f (+ x x))))")
    == "(let x_1 (heavy 1) (call (lambda [i] (print (+ i x))) (+ x_1 x_1)))"
}
