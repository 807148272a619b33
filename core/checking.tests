import ../subexpr { Options }
import ../tests/language { describe, parse }
import ../tests/trees { read_pair }
import ./reading { read_expr }
import ./sharing { share }

fn naming(before: Str, after: Str) -> Flaw? {
  (before_tree, after_tree) = read_pair(before, after)
  naming_flaw(before_tree, after_tree)
}

fn inlining(before: Str, after: Str) -> Flaw? {
  (before_tree, after_tree) = read_pair(before, after)
  inlining_flaw(before_tree, after_tree)
}

test "the trees have to match" {
  expect naming("(+ (heavy x) (heavy y))", "(let t (heavy x) (+ t t))")
    == :mismatch(:different_variable)
  expect inlining("(let a (heavy x) a)", "a") == :mismatch(:different_work)
}

test "harmless work may go anywhere, and so may later copies of work that can fail" {
  expect naming(
    "(list (tick) (if c (heavy x) (heavy x)))",
    "(let t (heavy x) (list (tick) (if c t t)))",
  ) is none
  expect naming("(list (rate) (tick) (if c (rate) 0))", "(let t (rate) (list t (tick) (if c t 0)))")
    is none
  expect inlining("(let a (heavy x) (if c a 0))", "(if c (heavy x) 0)") is none
}

test "the first copy of other work has to keep its guard" {
  expect naming("(+ (if c (rate) 0) (rate))", "(let t (rate) (+ (if c t 0) t))") == :changed_guard
  expect naming("(sum [i] n (rate))", "(let t (rate) (sum [i] n t))") == :changed_guard
  expect naming("(rescue (rate) 0)", "(let t (rate) (rescue t 0))") == :changed_guard
  expect naming("(if c (rate) 0)", "(let t (rate) (let u (if c t 0) u))") == :changed_guard

  nested = "(if c (if d (rate) 0) 0)"
  expect naming(nested, "(if c (let t (rate) (if d t 0)) 0)") == :changed_guard
  expect naming(nested, "(let t (if d (rate) 0) (if c t 0))") == :changed_guard

  expect inlining("(let a (rate) (if a 1 0))", "(if (rate) 1 0)") is none
  expect inlining("(let a (rate) (if c a 0))", "(if c (rate) 0)") == :changed_guard
}

test "it has to keep its turn too" {
  expect naming("(list (tick) (rate) (rate))", "(let t (rate) (list (tick) t t))") == :changed_order
  expect naming("(list (root x) (rate) (rate))", "(let t (rate) (list (root x) t t))")
    == :changed_order
  expect naming("(list (if c (tick) 0) (rate))", "(let t (rate) (list (if c (tick) 0) t))")
    == :changed_order
  expect naming("(root (root (rate)))", "(let t (rate) (root (root t)))") is none

  both = "(list (root x) (rate))"
  expect naming(both, "(let t (root x) (let u (rate) (list t u)))") is none
  expect naming(both, "(let u (rate) (let t (root x) (list t u)))") == :changed_order

  expect inlining("(let a (tick) (list x a (rate)))", "(list x (tick) (rate))") is none
  expect inlining("(let a (tick) (list (rate) a))", "(list (rate) (tick))") == :changed_order
}

test "an effect may not be shared" {
  expect naming("(+ (tick) (tick))", "(let t (tick) (+ t t))") == :shared_effect
  expect naming("(+ (heavy (tick)) (heavy (tick)))", "(let t (heavy (tick)) (+ t t))")
    == :shared_effect
}

test "only harmless work may be dropped or added" {
  expect inlining("(let a (heavy x) 1)", "1") is none
  expect inlining("(let a (rate) 1)", "1") == :dropped
  expect inlining("(let a (if c (tick) 0) 1)", "1") == :dropped
  expect naming("x", "(let t (rate) x)") == :dropped
}

test "inlining may not copy work, or move it into a loop" {
  expect inlining("(let a (heavy x) (+ a a))", "(+ (heavy x) (heavy x))") == :repeated_work
  expect inlining("(let a (heavy x) (sum [i] a i))", "(sum [i] (heavy x) i)") is none
  expect inlining("(let a (heavy x) (sum [i] n a))", "(sum [i] n (heavy x))") == :repeated_work
  expect inlining(
    "(sum [i] n (let a (heavy i) (sum [j] n a)))",
    "(sum [i] n (sum [j] n (heavy i)))",
  ) == :repeated_work
}

test "it may do both with a trivial value" {
  value = each("1", "x", "(f x 1)", "(f (f x))")
  expect inlining("(let a {value} (+ a a))", "(+ {value} {value})") is none
  expect inlining("(let a {value} (sum [i] n a))", "(sum [i] n {value})") is none
  expect inlining("(sum [i] n (let a i (sum [j] n a)))", "(sum [i] n (sum [j] n i))") is none
}

test "a value that's only nearly trivial may not be copied" {
  value = each("(f x y z)", "(f (f (f x)))", "(f (+ x))", "(narrow x)", "(f (narrow x))")
  expect inlining("(let a {value} (+ a a))", "(+ {value} {value})") == :repeated_work
  expect inlining("(let a {value} (sum [i] n a))", "(sum [i] n {value})") is not none
}

test "nor may one that holds a let, or grows as its names are written out" {
  expect inlining("(let a (let b x b) (+ a a))", "(+ (let b x b) (let c x c))") == :repeated_work
  expect inlining("(let a (f x) (let b (f a y) (+ b b)))", "(+ (f (f x) y) (f (f x) y))")
    == :repeated_work
  expect inlining("(let h (heavy x) (let a (f h) (+ a a)))", "(+ (f (heavy x)) (f (heavy x)))")
    == :repeated_work
}

fn reuse(before: Str, after: Str) -> Flaw? {
  (before_tree, after_tree) = read_pair(before, after)
  reuse_flaw(before_tree, after_tree)
}

const different = Flaw.mismatch(:different_work)

test "a name may replace work that's the same once names are read as their values" {
  lets = "(let r (root x) (let p (heavy r)"
  expect reuse("{lets} (if c (heavy (root x)) 0)))", "{lets} (if c p 0)))") is none
  expect reuse("{lets} (heavy (root y))))", "{lets} p))") == different
  expect reuse("{lets} (root x)))", "{lets} p))") == different
  expect reuse("{lets} r))", "{lets} x))") == different
  expect reuse("(let n 1 (+ (heavy n) (heavy 1)))", "(let n 1 (let t (heavy n) (+ t t)))") is none
}

test "a reused name has to be in scope, and to need the same binders" {
  expect reuse("(+ (let r (rate) r) (rate))", "(+ (let r (rate) r) r)") == :mismatch(:out_of_scope)
  expect reuse("(let r (sum [i] n i) (sum [j] n j))", "(let r (sum [i] n i) r)") is none

  outer = "(sum [i] n (let r (heavy i) (sum [j] n"
  expect reuse("{outer} (heavy i))))", "{outer} r)))") is none
  expect reuse("{outer} (heavy j))))", "{outer} r)))") == different
}

test "a name whose value has effects stands only for itself" {
  expect reuse("(let a (tick) (tick))", "(let a (tick) a)") == different
  expect reuse("(let a (let b (tick) x) x)", "(let a (let b (tick) x) a)") == different
  expect reuse("(+ (tick) (tick))", "(let t (tick) (+ t t))") == different
  expect reuse("(let a (tick) (+ a a))", "(let t (tick) (let a t (+ t t)))") is none
}

test "a let in a copy may be left out only if its value has been worked out" {
  expect reuse(
    "(let p (let d (rate) (heavy d)) (heavy (rate)))",
    "(let p (let d (rate) (heavy d)) p)",
  ) is none

  inner = "(let p (heavy x) (heavy (let u (rate) x)))"
  expect reuse("(let r (rate) {inner})", "(let r (rate) (let p (heavy x) p))") is none
  expect reuse(inner, "(let p (heavy x) p)") == different
  expect reuse(
    "(+ (if c (let r (rate) r) 0) {inner})",
    "(+ (if c (let r (rate) r) 0) (let p (heavy x) p))",
  ) == different
}

test "a name may replace its whole value, where the names in that are read as their bodies" {
  start = "(let p (let w (rate) (heavy x)) (if c"
  expect reuse("{start} (let v (rate) p) 0))", "{start} p 0))") is none
  expect reuse("{start} (let v (root y) p) 0))", "{start} p 0))") == different
}

test "any earlier work counts for that, if it's sure to have run and means the same" {
  for (earlier, is_known) in [
    ("(+ 1 (root y))", true),
    ("(if (root y) 1 2)", true),
    ("(if c (root y) 2)", false),
    ("(rescue (root y) 2)", false),
    ("(root z)", false),
  ] {
    start = "(+ {earlier} (let p (heavy x)"
    expect reuse("{start} (heavy (let u (root y) x))))", "{start} p))")
      == if is_known { none } else { different }
  }

  start = "(+ (pair [a b] y (root a)) (pair [c d] z (let p (heavy x)"
  expect reuse("{start} (heavy (let u (root c) x)))))", "{start} p)))") == different

  // A value doesn't count as earlier than itself.
  expect reuse("(let p (heavy x) (heavy (let u (let h 1 (root y)) x)))", "(let p (heavy x) p)")
    == different
}

test "a let in a name's value may be left out only if it was sure to run" {
  for (value, later, is_same) in [
    ("(heavy (let u (rate) x))", "(heavy x)", true),
    ("(rescue (let u (rate) x) 0)", "(rescue x 0)", false),
    ("(rescue (let u (heavy y) x) 0)", "(rescue x 0)", true),
  ] {
    expect reuse("(let p {value} {later})", "(let p {value} p)")
      == if is_same { none } else { different }
  }
}

test "a let that moves has to keep its guard and its turn" {
  expect reuse("(+ (let r (rate) r) (rate))", "(let t (rate) (+ (let r t t) t))") is none
  expect reuse("(+ (if c (let r (rate) r) 0) (rate))", "(let t (rate) (+ (if c (let r t t) 0) t))")
    == :changed_guard
  expect reuse(
    "(list (tick) (let r (rate) r) (rate))",
    "(let t (rate) (list (tick) (let r t t) t))",
  ) == :changed_order
  expect reuse("x", "(let t (rate) x)") == :dropped
}

test "a naming costs more if its new names cost more than they save" {
  tree = read_expr(parse("(let mine 1 (+ (heavy x) (heavy x)))"), describe).tree
  named = share(tree, Options {})
  expect not costs_more(tree, named, 10) and costs_more(tree, named, 11)
  expect not costs_more(tree, tree, 11)
}

test "an alias is noticed wherever it is" {
  for (text, is_alias) in [
    ("(let a x a)", true),
    ("(heavy (let p (let a x 1) p))", true),
    ("(let a (f x) a)", false),
    ("x", false),
  ] {
    expect leaves_alias(read_expr(parse(text), describe).tree) == is_alias
  }
}
