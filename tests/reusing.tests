// Examples of `reuses_names`. A division costs 4 here, and `tick` stands for a random number.
import ../core/reading { read_expr }
import ../subexpr { NameMismatch, Options, name_repeats }
import ./calling { inlined, named }
import ./language { describe, parse, show, with_dear_division }
import ./measuring { full_cost, written_cost }
import ./paying { names_pay, new_prefix }

fn reused(text: Str, name_cost: u32 = 1, lifts_from_conditions: Bool = true) -> Text {
  options = Options { name_cost, lifts_from_conditions, reuses_names: true }
  named(text, options, with_dear_division)
}

fn is_left_alone(text: Str, name_cost: u32 = 1) -> Bool { reused(text, name_cost) == text }

test "a name means its value, but only with the option" {
  text = "(let r (root x) (+ (heavy r) (heavy (root x))))"
  expect reused(text) == "(let r (root x) (let t1 (heavy r) (+ t1 t1)))"
  expect show(name_repeats(parse(text), with_dear_division))
    == "(let t1 (root x) (let r t1 (+ (heavy r) (heavy t1))))"
}

test "so does a name whose value costs nothing" {
  expect reused("(let n 1 (+ (heavy n) (heavy 1)))") == "(let n 1 (let t1 (heavy n) (+ t1 t1)))"
  expect reused("(let n 1 (let m 1 (+ (root m) (root n))))")
    == "(let n 1 (let m 1 (let t1 (root m) (+ t1 t1))))"
  expect reused("(let n (narrow x) (+ (heavy (narrow x)) (heavy n)))")
    == "(let n (narrow x) (let t1 (heavy (narrow x)) (+ t1 t1)))"
}

test "a copy becomes my name under any guard, whatever a name costs" {
  expect reused("(let r (/ a b) (+ r (if c (/ a b) 0)))", name_cost: 100)
    == "(let r (/ a b) (+ r (if c r 0)))"
  expect reused("(let r (/ a b) (rescue (/ a b) (sum [i] n (/ a b))))", name_cost: 100)
    == "(let r (/ a b) (rescue r (sum [i] n r)))"
}

test "a copy that costs nothing as it's written stays" {
  expect is_left_alone("(let n 1 (+ n 1))", name_cost: each(0, 1, 100))
  expect reused("(let r (root x) (let g (f r) (+ (f r) (f (root x)))))")
    == "(let r (root x) (let g (f r) (+ (f r) g)))"
}

test "the largest copy goes first, with the lets inside it" {
  expect reused("(let r (root x) (let p (heavy r) (heavy (root x))))")
    == "(let r (root x) (let p (heavy r) p))"
  expect reused("(let h (if c (let a (root x) a) 0) (let d (root x) (if c (let e (root x) e) 0)))")
    == "(let h (if c (let a (root x) a) 0) (let d (root x) h))"
}

test "a copy is found once the aliases inside it have gone" {
  expect reused("(let r (root x) (let p (heavy r) (heavy (let e (root x) e))))")
    == "(let r (root x) (let p (heavy r) p))"
}

test "a name whose value is a let holds that let's body" {
  expect reused("(let p (let n 1 (heavy n)) (+ p (heavy 1)))", name_cost: 100)
    == "(let p (let n 1 (heavy n)) (+ p p))"
}

test "it holds that body with the names in it written out, too" {
  start = "(let p (let w (let n 1 n) (heavy w))"
  expect reused("{start} (heavy (let m 1 m)))") == "{start} p)"
}

test "a copy of such a value goes whole, though its body is seen to be a copy first" {
  start = "(let r (root x) (let h (let w (root y) (heavy r))"
  expect reused("{start} (if c (let v (root y) (heavy (let e (root x) e))) 0)))")
    == "{start} (if c h 0)))"
}

test "a let that's no alias keeps two loops apart, even if it can't fail" {
  expect is_left_alone(
    "(let a (sum [i] x (heavy i)) (let b (sum [i] x (let v (heavy i) v)) (+ a b)))"
  )
}

test "a name whose value has effects stands only for itself" {
  expect reused("(let a (tick) (let b a (list (heavy a) (heavy b) (tick))))")
    == "(let a (tick) (let t1 (heavy a) (list t1 t1 (tick))))"
  expect is_left_alone("(let a (tick) (let b (tick) (list (heavy a) (heavy b) (heavy (tick)))))")
}

test "aliases go, and my other lets stay even if they're unused" {
  expect reused("(let a x (let b (let c a c) (+ a b)))") == "(+ x x)"
  expect reused("(let p (heavy x) (let q (heavy x) (let u 1 (let v (rate) q))))")
    == "(let p (heavy x) (let u 1 (let v (rate) p)))"
  expect reused("(let p (heavy x) (let n 1 (let m 1 (heavy x))))")
    == "(let p (heavy x) (let n 1 (let m 1 p)))"
}

test "a binder that would capture a variable is renamed" {
  expect reused("(let r (heavy x) (sum [r] n (+ r (heavy x))))")
    == "(let r (heavy x) (sum [r_1] n (+ r_1 r)))"
  expect reused("(let a x (sum [x] n (+ a x)))") == "(sum [x_1] n (+ x x_1))"
}

test "lookalikes with different binders are no copies" {
  expect is_left_alone("(let r (heavy x) (sum [x] n (+ r (heavy x))))")
  expect is_left_alone("(sum [i] n (let r (heavy i) (sum [i] n (+ r (heavy i)))))")
  expect reused("(let r (sum [j] n j) (+ (sum [i] n (+ i r)) (sum [k] n (+ k (sum [j] n j)))))")
    == "(let r (sum [j] n j) (let t1 (sum [i] n (+ i r)) (+ t1 t1)))"
}

test "columns share my lets, and the first of each is kept" {
  (first, second) =
    ("(let d (root x) (let p (heavy d) (+ p d)))", "(let e (root x) (let q (heavy e) (+ q 1)))")
  expect reused("(list {first} {second})", name_cost: each(1, 100))
    == "(let d (root x) (let p (heavy d) (list (+ p d) (+ p 1))))"
  expect reused(
    "(list (let w (* a b) (let p (heavy w) p)) (let q (heavy (* a b)) q) (heavy (* a b)))"
  ) == "(let w (* a b) (let p (heavy w) (list p p p)))"
}

test "my let moves up to an earlier copy, and is renamed only if it would capture" {
  expect reused("(+ (heavy x) (let r (heavy x) (+ r r)))") == "(let r (heavy x) (+ r (+ r r)))"
  expect reused("(+ (let r (heavy x) (+ r 1)) (+ r (heavy x)))")
    == "(let r_1 (heavy x) (+ (+ r_1 1) (+ r r_1)))"
}

test "it goes no higher than its copies need, and only if that saves something" {
  expect reused("(list y (+ (let r (heavy x) r) (heavy x)))")
    == "(list y (let r (heavy x) (+ r r)))"
  expect is_left_alone("(list (let n 1 n) 1 (let g (f x) g) (f x))", name_cost: each(0, 1))
}

test "it has the limits of a new name" {
  expect is_left_alone("(list (if c (let r (/ a b) (+ r r)) 0) (/ a b))")
  expect is_left_alone("(list (rescue (let r (/ a b) r) 0) (sum [i] n (let s (/ a b) s)) (/ a b))")
  expect is_left_alone("(+ (sum [i] n (let r (heavy i) r)) (sum [i] m (heavy i)))")

  guarded = "(list (if c (let r (heavy x) r) 0) (heavy x))"
  expect reused(guarded) == "(let r (heavy x) (list (if c r 0) r))"
  expect reused(guarded, lifts_from_conditions: false) == guarded
}

test "once it has moved, it serves the copies that it couldn't have moved for" {
  text = "(list (if c (+ (heavy x) (heavy x)) 0) (let r (heavy x) r) (heavy x))"
  expect reused(text, lifts_from_conditions: false)
    == "(let r (heavy x) (list (if c (+ r r) 0) r r))"
}

test "new names are chosen once my lets have moved" {
  expect reused("(list (let d (root x) (heavy d)) (let e (root x) (heavy e)))")
    == "(let d (root x) (let t1 (heavy d) (list t1 t1)))"
  expect reused("(list (root (let d (root x) (+ d 1))) (root (+ (root x) 1)))")
    == "(let d (root x) (let t1 (root (+ d 1)) (list t1 t1)))"
}

// Each let builds on the one before, and they take turns at being able to fail.
fn chain(name: Str, length: Int, body: Str) -> Text {
  lets = List.filled_by(length, n => {
    last = if n == 0 { "x" } else { "{name}{n}" }
    "(let {name}{n + 1} ({if n % 2 == 0 { "+" } else { "/" }} {last} {last}) "
  })

  "{lets.join("")}{body}{")".repeat(length)}"
}

test "a long chain of lets is shared between columns" {
  n = each(6, 7, 30)
  expect reused("(list {chain("a", n, "a{n}")} {chain("b", n, "(heavy b{n})")})")
    == chain("a", n, "(list a{n} (heavy a{n}))")
}

test "new names make way for my let, if the copies that it removes pay for them" {
  text = "(list (/ c d) (let r (root x) (+ r 1)) (root x))"
  expect reused(text, name_cost: 10) == "(let t1 (/ c d) (let r (root x) (list t1 (+ r 1) r)))"
  expect is_left_alone(text, name_cost: 11)
}

test "a name that made way goes again if a later move leaves it nothing to do" {
  later = "(list (/ c d) (let q (root (* a b)) q) (root (* a b)))"
  expect reused("(list (let w (* a b) (let p (root w) p)) {later})")
    == "(let w (* a b) (let p (root w) (list p (list (/ c d) p p))))"
  expect reused("(list (+ 1 (/ c d)) (let r (root x) r) (root x) (/ c d))")
    == "(let t1 (/ c d) (let r (root x) (list (+ 1 t1) r r t1)))"
}

test "work doesn't leave the scope of a name that stands for part of it" {
  outer = "(* y (+ 1 y))"
  expect reused("(list (let n 1 (list (+ n y) {outer} (+ 1 y))) {outer})", name_cost: 2)
    == "(list (let n 1 (let t1 (+ n y) (list t1 (* y t1) t1))) {outer})"
}

test "a new name isn't read as the body of its value, which could leave it unused" {
  way = "(let n 2 (let u (root n) 1))"
  expect reused("(list (let p (list 1 1 x) (list 1 {way} (let q (root p) x))) (root (list 1 1 x)))")
    == "(let p (list 1 1 x) (let t1 {way} (let q (root p) (list (list 1 t1 x) q))))"
}

test "my lets make way for free, and keep their turns" {
  text = "(list (/ c d) (let a (tick) (let r (root x) (+ a r))) (root x))"
  expect reused(text, name_cost: each(1, 10))
    == "(let t1 (/ c d) (let a (tick) (let r (root x) (list t1 (+ a r) r))))"
  expect is_left_alone(text, name_cost: 11)
  expect reused("(list (let a (tick) (let r (root x) (+ a r))) (root x))", name_cost: 100)
    == "(let a (tick) (let r (root x) (list (+ a r) r)))"
}

test "they make way for a new name too, but only if that pays" {
  text = "(list (let a (tick) (+ a (root x))) (root x))"
  expect reused(text, name_cost: 10) == "(let a (tick) (let t1 (root x) (list (+ a t1) t1)))"
  expect is_left_alone(text, name_cost: 11)
}

test "work that uses a let which makes way can make way too" {
  expect reused("(list (let a (tick) (let b (/ a y) (+ (/ b z) (root x)))) (root x))")
    == "(let a (tick) (let b (/ a y) (let t1 (/ b z) (let t2 (root x) (list (+ t1 t2) t2)))))"
}

test "an earlier operand needs no name if my lets hold all that's in the way" {
  roots = "(root x) (root x)"
  expect reused("(list (+ 1 (let a (tick) (let b (/ a y) (+ a b)))) {roots})", name_cost: 10)
    == "(let a (tick) (let b (/ a y) (let t1 (root x) (list (+ 1 (+ a b)) t1 t1))))"

  whole =
    each("(let a (tick) (/ a y))", "(if c (let a (tick) a) 0)", "(let n 1 (let a (print n) a))")
  expect reused("(list {whole} {roots})") == "(let t1 {whole} (let t2 (root x) (list t1 t2 t2)))"
}

test "a let stays if it needn't make way, or can't" {
  expect reused("(list (let a (heavy (root x)) (+ a (root y))) (root x) (root y))")
    == "(let t1 (root x) (let t2 (root y) (list (let a (heavy t1) (+ a t2)) t1 t2)))"
  expect is_left_alone("(list (pair [i j] x (let a (print i) (let r (root x) r))) (root x))")
}

test "my let and a new name split the price of a way" {
  text = "(list (/ c d) (let r (/ a b) r) (/ a b) (root x) (root x))"
  expect reused(text, name_cost: 7)
    == "(let t1 (/ c d) (let r (/ a b) (let t2 (root x) (list t1 r r t2 t2))))"
  expect is_left_alone(text, name_cost: 8)
}

test "no name is left to make way from inside a copy that goes" {
  (plain, mixed) = ("(narrow (list v v v))", "(narrow (list y v v))")
  held = "(let p (list (narrow (list y y v)) x {plain}) v)"
  columns = "{held} (list {plain} x (let q {mixed} q)) (let l (list v v v) z) {mixed}"
  expect not reused("(let v (let u (list y y) y) (list {columns}))").contains("t1")
}

test "a new name may be inside a copy that goes" {
  text = "(list (let r (/ x x) (list r (f x) r)) (let p (list (/ x x) (f x) (/ x x)) x))"
  options = Options { lifts_from_conditions: false, reuses_names: true }
  expect name_repeats(parse(text), describe, options) succeeds
}

test "my let moves for a copy inside a larger one, which it makes a repeat" {
  expect reused(
    "(list (let d (root x) (heavy d)) (let p (heavy (root x)) p))",
    name_cost: each(1, 100),
  ) == "(let d (root x) (let p (heavy d) (list p p)))"
}

test "two lets of mine that move in one search are merged afterward" {
  (first, sum) = ("(let p (root (heavy x)) y)", "(+ (heavy y) (root (heavy x)))")
  last = "(let h (heavy x) (let s (+ (heavy y) (root h)) (let q (root h) q)))"
  expect reused("(list {first} {sum} {last})", name_cost: 5)
    == "(let h (heavy x) (let p (root h) (let s (+ (heavy y) p) (list y s p))))"
}

test "no name is left to make way once nothing passes it" {
  product = "(* (narrow x) (heavy (narrow x)))"
  first = "(* (let a (let b (narrow x) b) a) (heavy (narrow x)))"
  options = Options { name_cost: 5, prefix: new_prefix, reuses_names: true }
  named = name_repeats(parse("(list {first} {product} (let p {product} x))"), describe, options)
  expect names_pay(read_expr(named, describe).tree, 5, reuses_names: true)
}

test "no name is left behind when the copy that used it goes" {
  column = "(let n 1 (* (/ n) (heavy (let m 1 (/ m)))))"
  other = "(let n 1 (* (/ n) (heavy (let q (let m 1 (/ m)) q))))"
  expect reused("(list (let p {column} p) {column} {other})")
    == "(let p (let n 1 (let t1 (/ n) (* t1 (heavy (let m 1 t1))))) (list p p (let n 1 p)))"
}

test "nothing makes way for my let if a new name leaves its value harmless" {
  op = each("print", "root")
  expect reused("(list ({op} (/ a b)) (let p (heavy (/ a b)) (+ p 1)) (heavy (/ a b)))")
    == "(let t1 (/ a b) (let p (heavy t1) (list ({op} t1) (+ p 1) p)))"
}

test "a repeat doesn't spend its savings twice, on the ways before and after my let" {
  first = "(+ (print x) (let p (+ (print y) (rate)) (rate)))"
  text = "(list {first} (* (rate) (rate)) (let q (+ y (rate)) (rate)))"
  expect full_cost(parse(reused(text, name_cost: 4)), 4) <= written_cost(parse(text))
}

test "nor does it spend them again once the names that made way have moved" {
  // With the tests' usual costs, (/ x) is work that can fail and costs 1.
  (work, ticks, name_cost) =
    each(("(/ x)", "(tick) (tick)", u32(1)), ("(root x)", "(tick)", u32(10)))
  held = "(let a (list (tick) (tick) {work}) (list a (let b (+ {work} 1) (+ b {work}))))"
  expr = parse("(list (tick) (list {ticks} {held} (+ {work} 1)) {work})")
  result = name_repeats(expr, describe, Options { name_cost, reuses_names: true })
  expect written_cost(expr) == if name_cost == 1 { 17 } else { 61 }
  expect full_cost(result, name_cost) <= written_cost(expr)
}

test "a report with lets in each column ends no dearer than it would with no lets" {
  var with_lets = List<Text>(), without = List<Text>()
  for n in 1..=6 {
    lets = "(let v (root (* s t)) (let d (/ (+ (heavy p) {n % 2}) v) (let w (heavy (+ d v))"
    with_lets.push("{lets} (+ (* w {n}) (/ d v)))))")
    v = "(root (* s t))"
    d = "(/ (+ (heavy p) {n % 2}) {v})"
    without.push("(+ (* (heavy (+ {d} {v})) {n}) (/ {d} {v}))")
  }

  plain = name_repeats(parse("(list {without.join(" ")})"), with_dear_division)
  expect written_cost(parse(reused("(list {with_lets.join(" ")})"))) == written_cost(plain)
}

test "the option can give a dearer result than leaving it off, as README.md shows" {
  text = "(list (list (print (+ a b)) (root x) (let s (+ a b) (* s s))) (root x))"
  with_option = reused(text)
  expect with_option == "(list (let s (+ a b) (list (print s) (root x) (* s s))) (root x))"
  expect written_cost(parse(with_option)) == 25

  without = named(text)
  expect without
    == "(let t1 (+ a b) (let t2 (print t1) (let t3 (root x) "
      + "(list (list t2 t3 (let s t1 (* s s))) t3))))"
  expect full_cost(parse(without), 1) == 18
}

test "a named constant hides a repeat outside its scope, until it's inlined" {
  text = "(list (let n 1 (heavy n)) (heavy 1))"
  expect is_left_alone(text)
  expect reused(inlined(text)) == "(let t1 (heavy 1) (list t1 t1))"
}

test "my name keeps its spelling though it looks like a new one, which passes it over" {
  text = "(let v1 (heavy x) (list (heavy x) (root y) (root y)))"
  expect named(text, Options { prefix: "v", reuses_names: true })
    == "(let v1 (heavy x) (let v2 (root y) (list v1 v2 v2)))"
}

test "a let that's renamed takes no free variable's name" {
  expect reused("(list (let r (heavy x) (+ r 1)) r r_1 (heavy x))")
    == "(let r_2 (heavy x) (list (+ r_2 1) r r_1 r_2))"
}

test "my let still moves at the largest name cost" {
  text = "(list (let d (root x) (+ d 1)) (root x) (heavy y) (heavy y))"
  expect reused(text, name_cost: 4_294_967_295)
    == "(let d (root x) (list (+ d 1) d (heavy y) (heavy y)))"
  expect reused(text, name_cost: 10) == "(let d (root x) (let t1 (heavy y) (list (+ d 1) d t1 t1)))"
}

test "an operator with a name too many is refused, as it is with the option off" {
  expr = parse("(let a x (sum [i j] n a))")
  options = Options { reuses_names: each(false, true) }
  expect name_repeats(expr, describe, options) fails NameMismatch { .. }
  message = show(name_repeats(expr, describe, options)) catch e { "{e}" }
  expect message == "an operator has 2 names, but is described as binding those at positions [0]"
}
