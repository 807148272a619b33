import ../subexpr { Behavior, Timing }
import ../tests/language { Op, describe, parse }

fn tree_of(text: Str) -> Tree { read_expr(parse(text), describe).tree }

fn variables(text: Str) -> List<Binder> {
  tree_of(text).nodes.filter_map(node => if node.label is :variable(b) { b } else { none })
}

test "a variable refers to the innermost binder that its operand sees" {
  expect variables("(+ x x)") == [0, 0]
  expect variables("(let x x (+ x (let x x x)))") == [1, 0, 0, 2]
  expect variables("(+ (sum [i] i i) i)") == [1, 0, 1]
  expect variables("(switch [a b] a (+ a b) (+ a b))") == [2, 0, 3, 2, 1]
  expect variables("(pair [a a] 1 a)") == [1]
  expect variables("(swap [a a] 1 a)") == [0]
  expect variables("(handle [e] e e)") == [1, 0]
}

test "each node knows its subtree, and what guards it" {
  nodes = tree_of("(if (/ a b) (sum [i] n (print i)) c)").nodes
  expect nodes.map(node => node.parent) == [0, 0, 1, 1, 0, 4, 4, 6, 0]
  expect nodes.map(node => node.end) == [9, 4, 3, 4, 8, 6, 8, 8, 9]
  expect nodes.map(node => node.region) == [0, 0, 0, 0, 4, 4, 6, 6, 8]
  expect nodes.map(node => node.loop_body) == [0, 0, 0, 0, 0, 0, 6, 6, 0]
  expect nodes[0].behavior == :has_effects and nodes[1].behavior == :can_fail
  expect nodes[8].behavior == :harmless
}

test "an operand that always runs counts as conditional if it follows one that doesn't" {
  operands = tree_of("(until [i] a b c)").symbols.operators[0].operands
  expect operands.map(operand => operand.timing) == [Timing.repeatedly, :repeatedly, :conditionally]
}

test "names that don't match the description are refused" {
  expect tree_of("(+ [i] i i)") fails NameMismatch {
    operator: Op.add,
    name_count: 1,
    described: [],
  }

  expect tree_of("(sum n i)") fails NameMismatch { operator: Op.sum, name_count: 0, described: [0] }
  expect tree_of("(sum [i j] n i)") fails NameMismatch { name_count: 2, .. }
}

fn binds_second_name(_op: Op) -> Description {
  Description { behavior: :harmless, operands: [Operand { timing: :always, binds: [1] }] }
}

test "so is a description that binds a name beyond the last" {
  expect read_expr(parse("(list [a] a)"), binds_second_name) fails NameMismatch {
    name_count: 1,
    described: [1],
    ..,
  }
}

test "an operator may leave out the operands that would see its names" {
  expect variables("(sum [i] i)") == [1]
  expect variables("(handle [e] e)") == [1]
  expect variables("(switch [a b] b (+ a b))") == [2, 0, 2]
}
