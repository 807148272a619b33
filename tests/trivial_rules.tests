// Tries the inlining of trivial names against a plain model, with random expressions.
import ../subexpr { Expr, inline_names }
import ./language { Op, describe }
import ./measuring { count_nodes, count_uses, is_harmless, subexpressions, written_cost }
import ./running { run }
import ./samples { reports, samples, small_values }

fn binds_names(expr: Expr<Op>) -> Bool {
  match expr {
    :variable(_) => false
    :let(_, _, _) => true
    :apply(_, names, operands) => not names.is_empty() or operands.any(binds_names)
  }
}

fn is_trivial(value: Expr<Op>) -> Bool {
  is_harmless(value)
    and written_cost(value) == 0
    and count_nodes(value) <= 3
    and not binds_names(value)
}

// This and the next are only right if no two binders are spelled alike.
fn without_unused(expr: Expr<Op>) -> Expr<Op> {
  match expr {
    :variable(_) => expr
    :let(name, value, body) => {
      rest = without_unused(body)
      if is_harmless(value) and count_uses(rest, name) == 0 { return rest }
      :let(name, without_unused(value), rest)
    }
    :apply(op, names, operands) => :apply(op, names, operands.map(without_unused))
  }
}

fn without_trivial(expr: Expr<Op>, edit values: Map<Text, Expr<Op>>) -> Expr<Op> {
  match expr {
    :variable(name) => values.get(name) else expr
    :let(name, value, body) => {
      written = without_trivial(value, edit values)
      if not is_trivial(written) {
        return :let(name, written, without_trivial(body, edit values))
      }

      values[name] = written
      without_trivial(body, edit values)
    }
    :apply(op, names, operands) =>
      :apply(op, names, operands.map(operand => without_trivial(operand, edit values)))
  }
}

test "the answer is the same as if trivial names had been written out by hand" (seed: u16) {
  var changed = 0
  for expr in small_values(seed) {
    var values = Map<Text, Expr<Op>>()
    by_hand = without_trivial(without_unused(expr), edit values)
    expect inline_names(expr, describe) == inline_names(by_hand, describe)
    changed += Int(not values.is_empty())
  }

  expect changed > 0
}

test "no name is left for a literal, a variable or another trivial value" (seed: u16) {
  for expr in small_values(seed) + reports(seed) + samples(seed) {
    for part in subexpressions(inline_names(expr, describe)) {
      :let(_, value, _) = part else continue
      expect value is not :variable(_) | :apply(:number(_), _, _)
      expect not is_trivial(value)
    }
  }
}

test "the result behaves the same, costs no more and is at most three times as large" (seed: u16) {
  for expr in small_values(seed) {
    inlined = inline_names(expr, describe)
    expect written_cost(inlined) <= written_cost(expr)
    expect count_nodes(inlined) <= 3 * count_nodes(expr)
    expect inline_names(inlined, describe) == inlined
    for world in 0..4 {
      (before, after) = (run(expr, world), run(inlined, world))
      expect after.outcome == before.outcome and (before.had_failure or after.work <= before.work)
    }
  }
}
