// Examples of which names pay. A division costs 4 here.
import random
import ../subexpr { Description, Options, name_repeats }
import ./calling { named }
import ./language { Op, describe, parse, show, with_dear_division }
import ./measuring { count_new_lets }

fn weighed(text: Str, name_cost: u32 = 1) -> Text {
  named(text, Options { name_cost }, with_dear_division)
}

test "a name goes if the names inside it leave it saving less than it costs" {
  expect weighed("(list (+ (heavy x) 1) (+ (heavy x) 1) (heavy x))", name_cost: 3)
    == "(let t1 (heavy x) (list (+ t1 1) (+ t1 1) t1))"
}

test "a name goes if they leave it saving nothing, and stays if it still pays" {
  expect weighed("(+ (+ (f (root x)) (f (root x))) (root x))")
    == "(let t1 (root x) (+ (+ (f t1) (f t1)) t1))"
  expect weighed("(+ (+ (heavy (root x)) (heavy (root x))) (root x))")
    == "(let t1 (root x) (+ (let t2 (heavy t1) (+ t2 t2)) t1))"
}

test "a name goes if a larger repeat takes over its uses" {
  expect weighed("(list (+ a b) (heavy (+ a b)) (heavy (+ a b)))", name_cost: 2)
    == "(let t1 (heavy (+ a b)) (list (+ a b) t1 t1))"
}

test "when a name goes, one that was inside its value serves all the copies" {
  part = "(f (list (+ a b) (+ a b) (+ a b) (+ a b)))"
  expect weighed("(list {part} {part})", name_cost: 3)
    == "(let t1 (+ a b) (list (f (list t1 t1 t1 t1)) (f (list t1 t1 t1 t1))))"
}

test "of a chain of repeats, those stay that pay between the others" {
  (one, two) = ("(+ (heavy x) 1)", "(+ (+ (heavy x) 1) 2)")
  expect weighed("(list (+ {two} 3) (+ {two} 3) {two} {one} (heavy x))", name_cost: 3)
    == "(let t1 (heavy x) (let t2 (+ t1 1) (list (+ (+ t2 2) 3) (+ (+ t2 2) 3) (+ t2 2) t2 t1)))"
}

test "the names that made way for a name go with it" {
  text = "(list (/ c d) (/ (heavy x) y) (/ (heavy x) y) (heavy x))"
  expect weighed(text, name_cost: 2)
    == "(let t1 (/ c d) (let t2 (heavy x) (let t3 (/ t2 y) (list t1 t3 t3 t2))))"

  // The repeated division pays for its own name but not for the way, and then not even for that.
  expect weighed(text, name_cost: each(3, 5))
    == "(let t1 (heavy x) (list (/ c d) (/ t1 y) (/ t1 y) t1))"
}

test "a name that was bound higher for one that goes comes down again" {
  ratio = "(/ (heavy y) b)"
  expect weighed("(list (list (root x) (root x) {ratio}) {ratio} (heavy y))", name_cost: 5)
    == "(let t1 (heavy y) (list (let t2 (root x) (list t2 t2 (/ t1 b))) (/ t1 b) t1))"
}

test "the total is judged as it's written too" {
  // With a name for the outer repeat as well, six names would cost 24 and be written as saving 18.
  (way, ratio) = ("(/ 1 d) (/ 2 d) (/ 3 d) (/ 4 d)", "(/ (root x) y)")
  expect weighed("(list {way} {ratio} {ratio} {ratio} (root x))", name_cost: 4)
    == "(let t1 (/ 1 d) (let t2 (/ 2 d) (let t3 (/ 3 d) (let t4 (/ 4 d) (let t5 (root x) "
      + "(list t1 t2 t3 t4 (/ t5 y) (/ t5 y) (/ t5 y) t5))))))"
}

test "work makes way for a repeat that holds a copy of it, and what's between them needn't" {
  expect weighed("(list (narrow x) (/ c d) (heavy (narrow x)) (heavy (narrow x)))")
    == "(let t1 (narrow x) (let t2 (heavy t1) (list t1 (/ c d) t2 t2)))"
}

test "a repeat goes if it leaves a name that it needs neither paying nor making way" {
  expect weighed("(list (/ a b) (if c (heavy (/ a b)) (heavy (/ a b))))", name_cost: 4)
    == "(let t1 (/ a b) (list t1 (let t2 (heavy t1) (if c t2 t2))))"
  expect weighed("(list (/ a b) (if c (heavy (/ a b)) (heavy (/ a b))))", name_cost: 5)
    == "(let t1 (/ a b) (list t1 (if c (heavy t1) (heavy t1))))"
}

test "my own lets stay, whatever they save" {
  expect weighed("(let y (f x) (let z y 1))", name_cost: 3) == "(let y (f x) (let z y 1))"
}

test "effects make way at the same price, and each has a name of its own" {
  text = "(list (tick) (tick) (root x) (root x))"
  expect weighed(text) == "(let t1 (tick) (let t2 (tick) (let t3 (root x) (list t1 t2 t3 t3))))"
  expect weighed(text, name_cost: 4) == text
  expect weighed("(list (tick) (root x) (tick) (root x) (tick))")
    == "(let t1 (tick) (let t2 (root x) (list t1 t2 (tick) t2 (tick))))"
}

test "an effect takes its condition, loop or handler along" {
  guarded = each("(if c (tick) 0)", "(sum [i] n (print i))", "(rescue (tick) 0)")
  expect weighed("(list {guarded} (root x) (root x))")
    == "(let t1 {guarded} (let t2 (root x) (list t1 t2 t2)))"
}

test "an effect stays with a binder that it needs" {
  text = "(+ (let y 1 (+ (print y) (root x))) (root x))"
  expect weighed(text) == text
}

test "an effect gets no name unless a repeat has to pass it" {
  expect weighed("(list (tick) (heavy x) (heavy x))") == "(let t1 (heavy x) (list (tick) t1 t1))"
  expect weighed("(list (root x) (tick) (root x))") == "(let t1 (root x) (list t1 (tick) t1))"
  expect weighed("(list (tick) (+ (root x) (root x)))")
    == "(list (tick) (let t1 (root x) (+ t1 t1)))"

  // The sum is no longer in the way once the effect has left it.
  expect weighed("(list (+ (tick) (root x)) (root y) (root x) (root y))")
    == "(let t1 (tick) (let t2 (root x) (let t3 (root y) (list (+ t1 t2) t3 t2 t3))))"
}

test "where a repeat and one inside it can't both have names, the one that saves more does" {
  (roots, sum) = ("(root (rate)) (root (rate)) (root (rate))", "(+ 1 (/ (rate) 6))")
  expect weighed("(list {roots} (rate) {sum} {sum})", name_cost: 5)
    == "(let t1 (root (rate)) (list t1 t1 t1 (rate) {sum} {sum}))"
}

test "a repeat that saves twice its cost gets a name, if its rival's is still paid for" {
  (ratio, checked) = ("(/ (/ a b) c)", "(narrow (/ (/ a b) c) (/ a b))")
  text = "(list (tick) (tick) (tick) {checked} {checked} {ratio})"
  options = Options { name_cost: 3, reuses_names: each(false, true) }
  expect show(name_repeats(parse(text), with_checking, options))
    == "(let t1 (tick) (let t2 (tick) (let t3 (tick) (let t4 (/ a b) (let t5 (/ t4 c) "
      + "(list t1 t2 t3 (narrow t5 t4) (narrow t5 t4) t5))))))"
}

test "a copy that came first under a condition still stays, if the search has to try again" {
  wrapped = "(f (heavy y))"
  text = "(list (if c (heavy y) 0) {wrapped} {wrapped} (heavy y))"
  expect show(name_repeats(parse(text), describe, Options { lifts_from_conditions: false }))
    == "(let t1 (heavy y) (list (if c (heavy y) 0) (f t1) (f t1) t1))"
}

test "work isn't taken for a copy because a new let has made it look like mine" {
  risk = "(switch [i j] x y y)"
  mine = "(switch [y y] {risk} (let v {risk} (list v v v)) {risk})"
  plain = "(switch [y y] {risk} (list {risk} {risk} {risk}) {risk})"
  expect weighed("(list (let u {risk} u) {mine} (list {plain} (let w {risk} w)))") succeeds
}

test "a repeat that saves twice its cost gets a name, though the one around it can't" {
  ratio = "(/ (heavy 2) (narrow 0))"
  text = "(list (let y z (list (list (root z) (rate) y) {ratio})) (list (rate) (rate) (list {ratio} (rate))))"
  expect show(name_repeats(parse(text), describe, Options { name_cost: 5 }))
    .starts_with("(let t1 (heavy 2) ")
}

fn with_checking(op: Op) -> Description {
  if op == :narrow { Description { ..describe(op), cost: 1 } } else { with_dear_division(op) }
}

fn series(count: Int, part: fn(Int) -> Text) -> Text {
  List.filled_by(count, i => part(i + 1)).join(" ")
}

fn divisions(count: Int) -> Text { series(count, n => "(/ a{n} b)") }

fn roots_twice(count: Int) -> Text { series(count, n => "(root x{n}) (root x{n})") }

test "a hundred repeats split the price of ten divisions, which one can't pay alone" {
  lets =
    series(110, n => if n <= 10 { "(let t{n} (/ a{n} b)" } else { "(let t{n} (root x{n - 10})" })
  uses = series(110, n => if n <= 10 { "t{n}" } else { "t{n} t{n}" })
  expect weighed("(list {divisions(10)} {roots_twice(100)})")
    == "{lets} (list {uses}){")".repeat(110)}"

  alone = "(list {divisions(10)} {roots_twice(1)})"
  expect weighed(alone) == alone
}

test "once the way is paid for, a repeat that needs only its own name is shared too" {
  expect weighed("(list (/ c d) (/ a b) (+ 1 (/ a b)) (root x) (root x) (root x))", name_cost: 3)
    == "(let t1 (/ c d) (let t2 (/ a b) (let t3 (root x) (list t1 t2 (+ 1 t2) t3 t3 t3))))"
}

fn name_count(text: Str, name_cost: u32 = 1) -> Int {
  count_new_lets(parse(weighed(text, name_cost)))
}

test "a group stops where the rest of the way is too dear" {
  far = "{series(30, n => "(/ {n} d)")} (root y) (root y)"
  expect name_count("(list {divisions(10)} {roots_twice(5)} {far})") == 15
}

test "repeats with different places split a way that they all pass" {
  roots = series(3, n => "(root x{n})")
  expect name_count("(+ (+ (+ (list {divisions(27)} {roots}) (root x1)) (root x2)) (root x3))")
    == 30
  expect name_count("(+ (+ (+ (list {divisions(28)} {roots}) (root x1)) (root x2)) (root x3))") == 0
}

test "a group is found among later copies, if the first ones are out of reach" {
  first = "(list {series(200, n => "(/ {n} d)")} {series(5, n => "(root x{n})")})"
  expect name_count("(list {divisions(20)} {first} {roots_twice(5)})") == 26
}

test "savings elsewhere don't pay for a way" {
  expect name_count("(list {divisions(10)} {roots_twice(1)} {series(9, _ => "(heavy y)")})") == 1
}

type Small = u8 where it <= 12
type Groups = List<Small> where it.size <= 8

// Each of `extra_copies` is a root's. They come in any order, behind divisions and effects.
test "repeats behind the same work are shared exactly if they cover it" (
  extra_copies: Groups,
  divided: Small,
  ticks: Small,
  name_cost: Small,
  seed: u16,
) {
  var rng = random.new(seed), way = List<Text>(), roots = List<Text>(), saving = 0, payers = 0
  for n in 0..divided { way.push("(/ {n} d)") }
  way.grow_by(ticks, "(tick)")
  for n, extra in extra_copies {
    count = 1 + extra % 3
    if count * 10 < name_cost { continue }
    roots.grow_by(count + 1, "(root x{n})")
    saving += count * 10
    payers += 1
  }

  rng.shuffle(edit way)
  rng.shuffle(edit roots)
  columns = (way + roots).map(part => if rng.chance(0.3) { "(+ 1 {part})" } else { part })
  has_rivals = roots.any(root => columns.count(column => column == "(+ 1 {root})") > 1)
  text = "(list {(if has_rivals { way + roots } else { columns }).join(" ")})"

  count = way.size + payers
  expect name_count(text, name_cost)
    == if payers > 0 and saving >= count * name_cost { count } else { 0 }
}

test "work that's moved aside lends its name to its copies, even if it wouldn't pay alone" {
  text = "(list (/ c d) (/ a b) (+ 1 (/ a b)) (root x) (root x) (root x))"
  expect weighed(text, name_cost: 5)
    == "(let t1 (/ c d) (let t2 (/ a b) (let t3 (root x) (list t1 t2 (+ 1 t2) t3 t3 t3))))"
  expect weighed("(list (narrow x) (/ (narrow x) y) (root x) (root x))")
    == "(let t1 (narrow x) (let t2 (/ t1 y) (let t3 (root x) (list t1 t2 t3 t3))))"
}

// In these chains each link can pay only while the one before it has a name, and the first can't.
test "a long chain of repeats that fail in turn doesn't take other groups with it" {
  links = series(30, n => "(list (root x{n - 1}) (root x{n})")
  chain = "{links} (root x30){")".repeat(30)}"
  group = "(list {divisions(4)} {series(4, n => series(3, _ => "(root y{n})"))})"
  expect name_count("(if c {chain} {group})", name_cost: 10) == 8
}

test "a long chain of groups that fail in turn doesn't take other repeats with it" {
  links = series(30, n => "(list (/ {n} d) (root x{n}) (root x{n - 1}) (root y{n}) (root y{n})")
  chain = "{links} (root x30){")".repeat(30)}"
  expect name_count("(if c {chain} (list (tick) (root z) (root z) (root z)))", name_cost: 6) == 2
}

test "a name makes way from inside an earlier operand too" {
  expect weighed("(list (+ 1 (/ a b)) (root (/ a b)) (root (/ a b)))", name_cost: 5)
    == "(let t1 (/ a b) (let t2 (root t1) (list (+ 1 t1) t2 t2)))"
}

test "nothing makes way for a name that only makes way itself" {
  (first, second) = ("(heavy (rate))", "(heavy (+ 1 (rate)))")
  expect weighed(
    "(list (/ c d) (list (rate) {first} {first}) (list {second} {second}))",
    name_cost: 5,
  )
    == "(list (/ c d) (let t1 (rate) (let t2 (heavy t1) (list t1 t2 t2))) "
      + "(let t3 {second} (list t3 t3)))"
}

test "a name that turns out harmless doesn't hold up a repeat, though it's tied to a binder" {
  expect weighed(
    "(list (let y 1 (list (list (heavy (rate)) y (heavy (rate))) (root x))) (rate) (root x))"
  )
    == "(let t1 (rate) (let t2 (root x) "
      + "(list (let y 1 (list (let t3 (heavy t1) (list t3 y t3)) t2)) t1 t2)))"
}
