import ../tests/pairs { read_pair }

fn flaw_of_naming(before: Str, after: Str) -> Flaw? {
  (before_tree, after_tree) = read_pair(before, after)
  naming_flaw(before_tree, after_tree)
}

test flaw_of_naming {
  "(+ (heavy x) (heavy y))", "(let t (heavy x) (+ t t))"          => :mismatch(:different_variable)

  // Harmless work may go anywhere.
  "(list (tick) (if c (heavy x) (heavy x)))", "(let t (heavy x) (list (tick) (if c t t)))" => none

  // Only the first copy has to keep its guard and its turn.
  "(list (rate) (tick) (if c (rate) 0))", "(let t (rate) (list t (tick) (if c t 0)))" => none
  "(+ (if c (rate) 0) (rate))", "(let t (rate) (+ (if c t 0) t))" => :changed_guard
  "(sum [i] n (rate))", "(let t (rate) (sum [i] n t))"            => :changed_guard
  "(rescue (rate) 0)", "(let t (rate) (rescue t 0))"              => :changed_guard
  "(if c (if d (rate) 0) 0)", "(if c (let t (rate) (if d t 0)) 0)" => :changed_guard
  "(if c (if d (rate) 0) 0)", "(let t (if d (rate) 0) (if c t 0))" => :changed_guard
  "(if c (rate) 0)", "(let t (rate) (let u (if c t 0) u))"        => :changed_guard

  "(list (tick) (rate) (rate))", "(let t (rate) (list (tick) t t))" => :changed_order
  "(list (root x) (rate) (rate))", "(let t (rate) (list (root x) t t))" => :changed_order
  "(list (root x) (rate))", "(let t (root x) (let u (rate) (list t u)))" => none
  "(list (root x) (rate))", "(let u (rate) (let t (root x) (list t u)))" => :changed_order
  "(list (if c (tick) 0) (rate))", "(let t (rate) (list (if c (tick) 0) t))" => :changed_order
  "(root (root (rate)))", "(let t (rate) (root (root t)))"        => none

  "(+ (tick) (tick))", "(let t (tick) (+ t t))"                   => :shared_effect
  "(+ (heavy (tick)) (heavy (tick)))", "(let t (heavy (tick)) (+ t t))" => :shared_effect
  "x", "(let t (rate) x)"                                         => :dropped
}
