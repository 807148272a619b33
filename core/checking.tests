import ../tests/pairs { read_pair }

fn naming(before: Str, after: Str) -> Flaw? {
  (before_tree, after_tree) = read_pair(before, after)
  naming_flaw(before_tree, after_tree)
}

fn inlining(before: Str, after: Str) -> Flaw? {
  (before_tree, after_tree) = read_pair(before, after)
  inlining_flaw(before_tree, after_tree)
}

test "the trees have to match" {
  expect naming("(+ (heavy x) (heavy y))", "(let t (heavy x) (+ t t))")
    == :mismatch(:different_variable)
  expect inlining("(let a (heavy x) a)", "a") == :mismatch(:different_work)
}

test "harmless work may go anywhere, and so may later copies of work that can fail" {
  expect naming(
    "(list (tick) (if c (heavy x) (heavy x)))",
    "(let t (heavy x) (list (tick) (if c t t)))",
  ) is none
  expect naming("(list (rate) (tick) (if c (rate) 0))", "(let t (rate) (list t (tick) (if c t 0)))")
    is none
  expect inlining("(let a (heavy x) (if c a 0))", "(if c (heavy x) 0)") is none
}

test "the first copy of other work has to keep its guard" {
  expect naming("(+ (if c (rate) 0) (rate))", "(let t (rate) (+ (if c t 0) t))") == :changed_guard
  expect naming("(sum [i] n (rate))", "(let t (rate) (sum [i] n t))") == :changed_guard
  expect naming("(rescue (rate) 0)", "(let t (rate) (rescue t 0))") == :changed_guard
  expect naming("(if c (rate) 0)", "(let t (rate) (let u (if c t 0) u))") == :changed_guard

  nested = "(if c (if d (rate) 0) 0)"
  expect naming(nested, "(if c (let t (rate) (if d t 0)) 0)") == :changed_guard
  expect naming(nested, "(let t (if d (rate) 0) (if c t 0))") == :changed_guard

  expect inlining("(let a (rate) (if a 1 0))", "(if (rate) 1 0)") is none
  expect inlining("(let a (rate) (if c a 0))", "(if c (rate) 0)") == :changed_guard
}

test "it has to keep its turn too" {
  expect naming("(list (tick) (rate) (rate))", "(let t (rate) (list (tick) t t))") == :changed_order
  expect naming("(list (root x) (rate) (rate))", "(let t (rate) (list (root x) t t))")
    == :changed_order
  expect naming("(list (if c (tick) 0) (rate))", "(let t (rate) (list (if c (tick) 0) t))")
    == :changed_order
  expect naming("(root (root (rate)))", "(let t (rate) (root (root t)))") is none

  both = "(list (root x) (rate))"
  expect naming(both, "(let t (root x) (let u (rate) (list t u)))") is none
  expect naming(both, "(let u (rate) (let t (root x) (list t u)))") == :changed_order

  expect inlining("(let a (tick) (list x a (rate)))", "(list x (tick) (rate))") is none
  expect inlining("(let a (tick) (list (rate) a))", "(list (rate) (tick))") == :changed_order
}

test "an effect may not be shared" {
  expect naming("(+ (tick) (tick))", "(let t (tick) (+ t t))") == :shared_effect
  expect naming("(+ (heavy (tick)) (heavy (tick)))", "(let t (heavy (tick)) (+ t t))")
    == :shared_effect
}

test "only harmless work may be dropped or added" {
  expect inlining("(let a (heavy x) 1)", "1") is none
  expect inlining("(let a (rate) 1)", "1") == :dropped
  expect inlining("(let a (if c (tick) 0) 1)", "1") == :dropped
  expect naming("x", "(let t (rate) x)") == :dropped
}

test "inlining may not copy work, or move it into a loop" {
  expect inlining("(let a (heavy x) (+ a a))", "(+ (heavy x) (heavy x))") == :repeated_work
  expect inlining("(let a (heavy x) (sum [i] a i))", "(sum [i] (heavy x) i)") is none
  expect inlining("(let a (heavy x) (sum [i] n a))", "(sum [i] n (heavy x))") == :repeated_work
  expect inlining("(sum [i] n (let a i (sum [j] n a)))", "(sum [i] n (sum [j] n i))")
    == :repeated_work
}
