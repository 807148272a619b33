import ../subexpr { Description, Options, name_repeats }
import ./calling { named }
import ./language { Op, describe, parse, show }

fn is_left_alone(text: Str, options: Options = Options {}) -> Bool { named(text, options) == text }

test "a repeat is bound just above its copies" {
  expect named("(* (+ a b) (+ a b))") == "(let t1 (+ a b) (* t1 t1))"
  expect named("(list c (* (+ a b) (+ a b)))") == "(list c (let t1 (+ a b) (* t1 t1)))"
  expect named("(if c (* (+ a b) (+ a b)) 0)") == "(if c (let t1 (+ a b) (* t1 t1)) 0)"
}

test "what repeats only as part of a larger repeat gets no name of its own" {
  expect named("(* (heavy (+ a b)) (heavy (+ a b)))") == "(let t1 (heavy (+ a b)) (* t1 t1))"
}

test "a name that another's value uses is bound before it, or inside that value" {
  expect named("(list (* (heavy (+ a b)) (heavy (+ a b))) (+ a b))")
    == "(let t1 (+ a b) (list (let t2 (heavy t1) (* t2 t2)) t1))"
  expect named("(* (list (heavy (+ a b)) (+ a b)) (heavy (+ a b)))")
    == "(let t1 (+ a b) (let t2 (heavy t1) (* (list t2 t1) t2)))"
  expect named("(list (* (+ a b) (+ a b)) (* (+ a b) (+ a b)))")
    == "(let t1 (let t2 (+ a b) (* t2 t2)) (list t1 t1))"
}

test "lookalikes with different binders stay separate" {
  expect is_left_alone("(+ (heavy i) (sum [i] n (heavy i)))")
  expect is_left_alone("(+ (sum [i] n (heavy i)) (sum [i] m (heavy i)))")
  expect is_left_alone("(let x 1 (+ (heavy x) (let x 2 (heavy x))))")
  expect is_left_alone("(until [i] (heavy i) (heavy i) 0)")
}

test "work is shared inside its binder, and across binders that it doesn't use" {
  expect named("(sum [i] n (* (heavy i) (heavy i)))") == "(sum [i] n (let t1 (heavy i) (* t1 t1)))"
  expect named("(+ (heavy x) (sum [i] n (heavy x)))") == "(let t1 (heavy x) (+ t1 (sum [i] n t1)))"
  expect named("(+ (sum [i] n (* i x)) (sum [j] n (* j x)))")
    == "(let t1 (sum [i] n (* i x)) (+ t1 t1))"
}

test "work with effects is never shared, though its harmless parts are" {
  expect is_left_alone("(+ (tick) (tick))")
  expect is_left_alone("(+ (heavy (tick)) (heavy (tick)))")
  expect named("(+ (print (heavy x)) (print (heavy x)))")
    == "(let t1 (heavy x) (+ (print t1) (print t1)))"
}

test "a repeat is named only if it saves what a name costs" {
  dear = Options { name_cost: 2 }
  expect is_left_alone("(* (+ a b) (+ a b))", dear)
  expect named("(list (+ a b) (+ a b) (+ a b))", dear) == "(let t1 (+ a b) (list t1 t1 t1))"
  expect is_left_alone("(list 1 1 x x)", Options { name_cost: 0 })

  // The second heavy is gone by the time that the sum is weighed, so two copies are left of three.
  expect named("(list (heavy (+ a b)) (heavy (+ a b)) (+ a b))", dear)
    == "(let t1 (heavy (+ a b)) (list t1 t1 (+ a b)))"
}

test "harmless work leaves its condition only if that's allowed" {
  cautious = Options { lifts_from_conditions: false }
  expect named("(if c (heavy x) (heavy x))") == "(let t1 (heavy x) (if c t1 t1))"
  expect is_left_alone("(if c (heavy x) (heavy x))", cautious)
  expect named("(if (heavy x) (heavy x) 0)", cautious) == "(let t1 (heavy x) (if t1 t1 0))"
}

test "a new name is unlike any in the expression" {
  expect named("(let t2 1 (* (heavy t1) (heavy t1)))") == "(let t2 1 (let t3 (heavy t1) (* t3 t3)))"
  expect named("(* (+ a b) (+ a b))", Options { prefix: "v" }) == "(let v1 (+ a b) (* v1 v1))"
}

test "work that can fail is shared with the copies that run after it" {
  expect named("(* (/ a b) (/ a b))") == "(let t1 (/ a b) (* t1 t1))"
  expect named("(+ (/ a b) (if c (/ a b) 0))") == "(let t1 (/ a b) (+ t1 (if c t1 0)))"
  expect named("(+ (/ a b) (rescue (/ a b) 0))") == "(let t1 (/ a b) (+ t1 (rescue t1 0)))"
  expect named("(list (/ a b) (tick) (/ a b))") == "(let t1 (/ a b) (list t1 (tick) t1))"
}

test "work that can fail never leaves its condition, loop or handler" {
  expect is_left_alone("(if c (root x) (root x))")
  expect is_left_alone("(+ (if c (root x) 0) (root x))")
  expect is_left_alone("(+ (sum [i] n (root x)) (sum [i] m (root x)))")
  expect is_left_alone("(+ (rescue (root x) 0) (rescue (root x) 1))")
  expect named("(+ (if c (* (root x) (root x)) 0) (root x))")
    == "(+ (if c (let t1 (root x) (* t1 t1)) 0) (root x))"

  // It can go along with its condition, though.
  expect named("(+ (if c (root x) 0) (if c (root x) 0))") == "(let t1 (if c (root x) 0) (+ t1 t1))"
}

test "work that can fail never overtakes an effect, which is named to keep it ahead" {
  expect named("(list (tick) (root x) (root x))")
    == "(let t1 (tick) (let t2 (root x) (list t1 t2 t2)))"
  expect named("(list (tick) (* (root x) (root x)) (root x))")
    == "(let t1 (tick) (let t2 (root x) (list t1 (* t2 t2) t2)))"
}

test "repeats that can fail keep their order, even if one has to be bound higher for that" {
  expect named("(list (/ a b) (root x) (root x) (/ a b))")
    == "(let t1 (/ a b) (let t2 (root x) (list t1 t2 t2 t1)))"
  expect named("(+ (list (/ a b) (/ a b) (root x)) (root x))")
    == "(let t1 (/ a b) (let t2 (root x) (+ (list t1 t1 t2) t2)))"
}

test "once its failure is behind it, work may leave a condition" {
  expect named("(+ (/ a b) (if c (heavy (/ a b)) (heavy (/ a b))))")
    == "(let t1 (/ a b) (+ t1 (let t2 (heavy t1) (if c t2 t2))))"
}

test "earlier work that can fail is named too, to keep it ahead" {
  expect named("(list (/ a b) (root x) (root x))")
    == "(let t1 (/ a b) (let t2 (root x) (list t1 t2 t2)))"

  // However much of a long sum comes first, it takes one name.
  expect named("(+ (+ (+ (/ a b) (/ c d)) (root x)) (root x))")
    == "(let t1 (+ (/ a b) (/ c d)) (let t2 (root x) (+ (+ t1 t2) t2)))"

  // This division isn't worth a name by itself, but once it has one, its copy uses it.
  expect named("(list (/ a b) (root x) (/ a b) (root x))", Options { name_cost: 2 })
    == "(let t1 (/ a b) (let t2 (root x) (list t1 t2 t1 t2)))"
}

test "the saving has to pay for those names as well" {
  expect is_left_alone("(list (/ c d) (/ a b) (/ a b))")

  // A third copy isn't worth two more names.
  expect named("(list (/ c d) (/ e f) (* (/ a b) (/ a b)) (/ a b))")
    == "(list (/ c d) (/ e f) (let t1 (/ a b) (* t1 t1)) (/ a b))"
}

test "earlier work can't be taken out of its binder's scope to make way" {
  expect is_left_alone("(+ (let y 1 (+ (/ a y) (root x))) (root x))")
  expect named("(+ (let y (/ a b) (+ y (root x))) (root x))")
    == "(let t1 (/ a b) (let t2 (root x) (+ (let y t1 (+ y t2)) t2)))"
}

fn at_highest_cost(op: Op) -> Description { Description { ..describe(op), cost: u32.max_value() } }

test "the largest costs are weighed exactly" {
  options = Options { name_cost: u32.max_value() }
  expr = parse("(list (/ c d) (/ a b) (/ a b) (+ x y) (+ x y))")
  expect show(name_repeats(expr, at_highest_cost, options))
    == "(let t1 (+ x y) (list (/ c d) (/ a b) (/ a b) t1 t1))"
}

test "a binder that its description leaves out is refused, and the message says why" {
  message = named("(heavy [i] i)") catch e { "{e}" }
  expect message == "an operator has 1 name, but is described as binding those at positions []"
}

test "names that have moved once all move again for a later repeat" {
  expect named("(+ (list (/ a b) (/ c d) (root x) (root x) (root y)) (root y))")
    == "(let t1 (/ a b) (let t2 (/ c d) (let t3 (root x) (let t4 (root y) "
      + "(+ (list t1 t2 t3 t3 t4) t4)))))"
}

test "a handler's name and its attempt are both kept apart from what's outside" {
  expect is_left_alone("(handle [e] (heavy e) (heavy e))")
  expect is_left_alone("(+ (handle [e] (root x) e) (root x))")
  expect named("(handle [e] x (* (root e) (root e)))")
    == "(handle [e] x (let t1 (root e) (* t1 t1)))"
}

test "an operator with effects guards its conditional operand, and is never overtaken" {
  expect is_left_alone("(+ (log c (root x)) (root x))")
  expect named("(list (log c 1) (root x) (root x))")
    == "(let t1 (log c 1) (let t2 (root x) (list t1 t2 t2)))"
  expect is_left_alone("(+ (log c 1) (log c 1))")
  expect named("(log (root x) (root x))") == "(let t1 (root x) (log t1 t1))"
}

test "work that can fail keeps its turn, even if it's free or has no operands" {
  expect is_left_alone("(+ (narrow x) (narrow x))", Options { name_cost: 0 })
  expect named("(list (narrow x) (root y) (root y))")
    == "(let t1 (narrow x) (let t2 (root y) (list t1 t2 t2)))"
  expect named("(+ (rate) (rate))") == "(let t1 (rate) (+ t1 t1))"
  expect named("(list (rate) (root y) (root y))")
    == "(let t1 (rate) (let t2 (root y) (list t1 t2 t2)))"
  expect is_left_alone("(if c (rate) (rate))")
}

test "of two names that are spelled alike, only the one that's seen counts" {
  expect named("(+ (pair [a a] x a) (pair [a b] x b))") == "(let t1 (pair [a a] x a) (+ t1 t1))"
  expect is_left_alone("(+ (pair [a a] x a) (pair [a b] x a))")
  expect named("(+ (swap [a a] x a) (swap [a b] x a))") == "(let t1 (swap [a a] x a) (+ t1 t1))"
}

test "a function's body keeps what can fail, since it may run later or never" {
  expect is_left_alone("(+ (lambda [i] (root x)) (root x))")
  expect is_left_alone("(+ (lambda [i] (print i)) (lambda [i] (print i)))")
  expect named("(+ (root x) (lambda [i] (root x)))") == "(let t1 (root x) (+ t1 (lambda [i] t1)))"
  expect named("(+ (call (lambda [i] (heavy i)) 1) (call (lambda [j] (heavy j)) 1))")
    == "(let t1 (lambda [i] (heavy i)) (+ (call t1 1) (call t1 1)))"
}

test "a repeat is shared even if its part that can fail has a name that only some copies see" {
  expect named("(+ (list (narrow x) (root y) (root y) (heavy (narrow x))) (heavy (narrow x)))")
    == "(let t1 (narrow x) (let t2 (root y) (let t3 (heavy t1) (+ (list t1 t2 t2 t3) t3))))"

  // This division pays for a name that all the copies see.
  expect named(
    "(+ (list (/ c d) (/ e f) (/ a b) (root y) (root y) (heavy (/ a b))) (heavy (/ a b)))"
  )
    == "(let t1 (/ c d) (let t2 (/ e f) (let t3 (/ a b) (let t4 (heavy t3) "
      + "(+ (let t5 (root y) (list t1 t2 t3 t5 t5 t4)) t4)))))"
}

test "names that have moved together still can't leave the scope that one of them needs" {
  expect named("(+ (let y 1 (list (/ a y) (root x) (root x) (root z))) (root z))")
    == "(+ (let y 1 (let t1 (/ a y) (let t2 (root x) (list t1 t2 t2 (root z))))) (root z))"
}

test "earlier work moves as one piece, with the names that are inside it" {
  expect named("(list (+ (/ a b) (/ a b)) (root x) (root x))")
    == "(let t1 (let t2 (/ a b) (+ t2 t2)) (let t3 (root x) (list t1 t3 t3)))"
}

test "nothing is moved aside for a repeat whose failure is already behind it" {
  expect named("(list (/ a b) (/ c d) (heavy (/ a b)) (heavy (/ a b)))")
    == "(let t1 (/ a b) (let t2 (heavy t1) (list t1 (/ c d) t2 t2)))"
}

test "of the places that a repeat could have, it gets the one that gains the most" {
  // The last copy would save 2, and take three more names.
  expect named("(list (/ 1 d) (/ 2 d) (/ 3 d) (list (rate) (rate) (rate)) (rate))")
    == "(list (/ 1 d) (/ 2 d) (/ 3 d) (let t1 (rate) (list t1 t1 t1)) (rate))"

  // Only the inner place pays, with no extra names, with two and with three.
  dear = Options { name_cost: 2 }
  expect named("(list (/ 1 d) (list (/ 2 d) (list (/ a b) (/ a b) (/ a b)) (/ a b)))", dear)
    == "(list (/ 1 d) (list (/ 2 d) (let t1 (/ a b) (list t1 t1 t1)) (/ a b)))"
  expect named(
    "(list (/ 1 d) (/ 2 d) (list (/ 3 d) (/ 4 d) (rate) (rate) (rate) (rate)) (rate))",
    dear,
  )
    == "(list (/ 1 d) (/ 2 d) (let t1 (/ 3 d) (let t2 (/ 4 d) (let t3 (rate) "
      + "(list t1 t2 t3 t3 t3 t3)))) (rate))"
  expect named("(list (/ 1 d) (list (/ 2 d) (/ 3 d) (/ 4 d) (rate) (rate) (rate)))")
    == "(list (/ 1 d) (let t1 (/ 2 d) (let t2 (/ 3 d) (let t3 (/ 4 d) (let t4 (rate) "
      + "(list t1 t2 t3 t4 t4 t4))))))"
}

test "operands that see the same name still don't share work that uses it" {
  expect is_left_alone("(sum [i] n (heavy i) (heavy i))")
  expect named("(sum [i] n (heavy i) (* (heavy i) (heavy i)))")
    == "(sum [i] n (heavy i) (let t1 (heavy i) (* t1 t1)))"
}

test "copies that are moved aside together get one name" {
  expect named("(list (/ c d) (/ a b) (/ a b) (root x) (root x))")
    == "(let t1 (/ c d) (let t2 (/ a b) (let t3 (root x) (list t1 t2 t2 t3 t3))))"
  expect named("(list (narrow x) (narrow x) (narrow x) (root y) (root y))")
    == "(let t1 (narrow x) (let t2 (root y) (list t1 t1 t1 t2 t2)))"
}

const three_risks = "(/ 1 d) (/ 2 d) (/ 3 d)"
const three_lets = "(let t1 (/ 1 d) (let t2 (/ 2 d) (let t3 (/ 3 d)"

test "a copy that takes another's name takes the lets inside it away too" {
  double = "(+ (/ a b) (/ a b))"
  expect named("(list {three_risks} {double} {double} (root x) (root x))")
    == "{three_lets} (let t4 (let t5 (/ a b) (+ t5 t5)) (let t6 (root x) "
      + "(list t1 t2 t3 t4 t4 t6 t6))))))"
}

test "a repeat inside work that would be moved aside is shared once the way is paid for" {
  part = "(narrow (/ a b))"
  expect named("(list {three_risks} {part} (list {part} (/ a b) (root x)) (root x))")
    == "{three_lets} (let t4 (/ a b) (let t5 (narrow t4) (let t6 (root x) "
      + "(list t1 t2 t3 t5 (list t5 t4 t6) t6)))))))"
}

test "a repeat keeps one name for all its copies when later ones move it" {
  moved = "(list {three_risks} (/ a b) (/ c d) (root x) (root x) (root y))"
  expect named("(list {moved} (root y) (rate) (/ a b) (/ a b) (/ a b))")
    == "{three_lets} (let t4 (/ a b) (let t5 (/ c d) (let t6 (root x) (let t7 (root y) "
      + "(list (list t1 t2 t3 t4 t5 t6 t6 t7) t7 (rate) t4 t4 t4))))))))"
}
