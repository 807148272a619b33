import ../tests/trees { read_with_new_names }

fn tree_of(text: Str) -> Tree { read_with_new_names(text).tree }

test "a use counts even if it's in a value that's unused" {
  expect use_counts(tree_of("(let a x (let u (+ a a) a))")) == [3, 1, 0]
}

test "each node knows the innermost new name's value around it, and passes over mine" {
  tree = tree_of("(let t1 (f (let t2 x (let a t2 a))) t1)")
  expect new_lets(tree) == [0, 2]
  expect enclosing_new_values(tree) == [0, 1, 1, 3, 1, 1, 1, 0]
}
