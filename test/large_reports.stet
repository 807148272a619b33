// Runs `reuses_names` on large reports with lets of their own.
import ./support/formulas { call, constants, cost, count_lets, sum }
import ./support/limits { expect_count, reused }
import ./support/operators { Formula }
import ./support/schedules { Step, expect_merged, schedules }

// One column writes out the table that all the others use by name.
fn try_table(size: Int) {
  root = call(:root, [:variable("x")])
  ratio = Formula.let("r", call(:dear_divide, [:variable("a"), :variable("b")]), :variable("r"))
  by_name = List.filled(size, call(:heavy, [:variable("k")]))
  columns = [call(:heavy, [constants(size)])] + by_name + [ratio, root, root]

  title = "a table of {size} constants"
  named = reused(title, :let("k", constants(size), call(:add, columns)))
  expect_count(title, 4, count_lets(named))
  expect_count(title, 27, cost(named))
}

// The second schedule gives part of each step a name. How many of those stay depends on the rounds.
fn try_named_parts(length: Int) {
  y = Formula.variable("y")
  formula = schedules(length, :a_first, (a, b) => Step {
    a: call(:add, [call(:root, [a]), call(:dear_divide, [a, y])]),
    b: call(:add, [:let("v", call(:root, [b]), :variable("v")), call(:dear_divide, [b, y])]),
  })

  title = "{length} steps with named parts"
  expect_merged(title, formula, length, 15 * length + 1, let_count: none)
}

// The schedules take turns, and each step of the first has an unused let.
fn try_unused_sums(length: Int) {
  formula = schedules(length, :in_turns, (a, b) => Step {
    a: :let("u", sum("i", a, a), call(:root, [a])),
    b: call(:root, [b]),
  })

  expect_merged("{length} steps with unused sums", formula, length, 11 * length + 1, 2 * length)
}

fn main() {
  try_table(20_000)
  for length in [800, 10_000] { try_named_parts(length) }
  for length in [2000, 10_000] { try_unused_sums(length) }
}
