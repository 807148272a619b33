import ../tests/trees { read_pair }

fn origins(named: Str, plain: Str) -> List<Int> {
  (named_tree, plain_tree) = read_pair(named, plain)
  find_origins(named_tree, plain_tree)
}

test "each use of an extra let stands for a copy of its value" {
  expect origins("(let t (heavy x) (+ t t))", "(+ (heavy x) (heavy x))") == [3, 1, 2, 1, 2]
  expect origins("(let t x (let u t u))", "x") == [1]
  expect origins("(let t x y)", "y") == [2]
  expect origins("(let a x (let t a t))", "(let a x a)") == [0, 1, 3]
}

test "extra lets inside a value are written out in each copy" {
  expect origins("(let t (f (let u x (let v u v))) (+ t t))", "(+ (f x) (f x))") == [7, 1, 3, 1, 3]
}

test "copies may declare binders of their own" {
  expect origins("(let t (sum [i] n i) (+ t t))", "(+ (sum [i] n i) (sum [j] n j))") succeeds
  expect origins("(let t (let a x a) (+ t t))", "(+ (let a x a) (let b x b))") succeeds
}

test "a copy has to do the same work" {
  named = "(let t (+ x 1) (* t t))"
  plain =
    each("(* (+ x 1) (+ x 2))", "(* (+ x 1) (* x 1))", "(* (+ x 1) (+ x 1 1))", "(* (+ x 1) x)")
  expect origins(named, plain) fails :different_work
}

test "a copy's variables have to have the same binders" {
  expect origins("(let t (heavy x) (+ t t))", "(+ (heavy x) (heavy y))") fails :different_variable
  expect origins(
    "(let t (heavy x) (+ t (sum [i] n t)))",
    "(+ (heavy x) (sum [i] n (heavy i)))",
  ) fails :different_variable
  expect origins(
    "(let t (pair [a b] x b) (+ t t))",
    "(+ (pair [a b] x b) (pair [c d] x c))",
  ) fails :different_variable
}

test "a use has to be inside its let" {
  plain = "(+ (heavy x) (heavy x))"
  expect origins("(+ (let t (heavy x) t) t)", plain) fails :out_of_scope
  expect origins("(+ t (let t (heavy x) t))", plain) fails :out_of_scope
  expect origins("(let t t (+ t t))", plain) fails :out_of_scope
}

test "a value has to stay inside its variables' scopes" {
  expect origins("(let t (heavy i) (sum [i] n t))", "(sum [i] n (heavy i))") fails :out_of_scope
  expect origins("(let t u (let u x t))", "x") fails :out_of_scope
  expect origins("(switch [a b] x a a)", "(switch [a b] x a a)") fails :out_of_scope
  expect origins("(let t (sum [j] n j) (+ t i))", "(+ (sum [i] n i) i)") fails :out_of_scope
}

test "no binder may be declared twice" {
  expect origins("(sum [i] n (sum [j] n i))", "(sum [i] n (sum [i] n i))") fails :declared_twice
  expect origins("(let t x (let t y t))", "y") fails :declared_twice
}

test "further operands see what the last described one does, and nothing else sees it" {
  expect origins("(sum [i] n i i)", "(sum [i] n i i)") == [0, 1, 2, 3]
  expect origins("(sum [i] i n n)", "(sum [i] i n n)") fails :out_of_scope
  expect origins("(+ (sum [i] n i i) i)", "(+ (sum [i] n i i) i)") fails :out_of_scope
}
