import ../tests/language { describe, parse }
import ./classes_as_written { find_meanings }
import ./reading { read_expr }

test "a copy that has been replaced no longer counts, and nor does anything in it" {
  // The sums are at 2, 6 and 9.
  tree = read_expr(parse("(list (heavy (+ a b)) (heavy (+ a b)) (+ a b))"), describe).tree
  classes = find_meanings(tree).classes
  var remaining = Remaining(tree, classes)
  expect remaining.may_repeat(1) and not remaining.may_repeat(5)
  expect remaining.copies(2, 12) == Copies { count: 3, last: 9 } and remaining.cost(0) == 24

  expect remaining.remove_copies(1, 2, 12) == [5]
  expect remaining.has(2) and not remaining.has(6) and remaining.cost(0) == 13
  expect remaining.copies(2, 12) == Copies { count: 2, last: 9 }
  expect remaining.copies(2, 9) == Copies { count: 1, last: 2 }
  expect remaining.remove_copies(2, 3, 12) == [9]
}
