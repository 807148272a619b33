// Runs `reuses_names` on large reports with lets of their own.
import ./support/formulas { call, constants, cost, count_lets }
import ./support/limits { expect_count, reused }
import ./support/operators { Formula }
import ./support/schedules { expect_ending, step, with_lets }

// One column writes out the table that all the others use by name.
fn try_table(size: Int) {
  root = call(:root, [:variable("x")])
  ratio = Formula.let("r", call(:dear_divide, [:variable("a"), :variable("b")]), :variable("r"))
  by_name = List.filled(size, call(:heavy, [:variable("k")]))
  columns = [call(:heavy, [constants(size)])] + by_name + [ratio, root, root]

  title = "a table of {size} constants"
  named = reused(title, :let("k", constants(size), call(:add, columns)))
  expect_count(title, 4, count_lets(named))
  expect_count(title, 27, cost(named))
}

fn expect_merged(title: Str, length: Int, step_cost: Int, take lets: List<(Text, Formula)>) {
  named = reused(title, with_lets(lets, call(:add, [step("a", length), step("b", length)])))
  expect_count(title, step_cost * length + 1, cost(named))
  expect_ending(title, named, length)
}

// The second schedule gives part of each step a name.
fn try_named_parts(length: Int) {
  var lets = List<(Text, Formula)>()
  for stem in ["a", "b"] {
    for n in 0..length {
      root = call(:root, [step(stem, n)])
      part = if stem == "a" { root } else { Formula.let("v", root, :variable("v")) }
      lets.push(
        ("{stem}{n + 1}", call(:add, [part, call(:dear_divide, [step(stem, n), :variable("y")])]))
      )
    }
  }

  expect_merged("{length} steps with named parts", length, 15, lets)
}

// The schedules take turns, and each step of the first has an unused let.
fn try_unused_sums(length: Int) {
  var lets = List<(Text, Formula)>()
  for n in 0..length {
    last = step("a", n)
    sum = Formula.apply(:sum_over, ["i"], [last, last])
    lets.push(("a{n + 1}", :let("u", sum, call(:root, [last]))))
    lets.push(("b{n + 1}", call(:root, [step("b", n)])))
  }

  expect_merged("{length} steps with unused sums", length, 11, lets)
}

fn main() {
  try_table(20_000)
  for length in [800, 10_000] { try_named_parts(length) }
  for length in [2000, 10_000] { try_unused_sums(length) }
}
