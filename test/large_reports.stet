// Runs `reuses_names` on large reports with lets of their own, within the limits of large.stet.
import subexpr { Options, name_repeats }
import ./large { Formula, call, count_lets, describe, expect_count, total, within_limits }

pub fn reused(title: Str, formula: Formula) -> Formula {
  within_limits(title, () => name_repeats(formula, describe, Options { reuses_names: true }))
}

// This counts the new names too, which are those that start with t.
pub fn cost(formula: Formula) -> Int {
  total(formula, each => match each {
    :variable(_) => 0
    :let(name, _, _) => Int(name.starts_with("t"))
    :apply(op, _, _) => Int(describe(op).cost)
  })
}

pub fn constants(size: Int) -> Formula {
  call(:free, List.filled_by(size, n => call(:number(n), [])))
}

// One column writes out the table that all the others use by name.
fn try_table(size: Int) {
  root = call(:root, [:variable("x")])
  ratio = Formula.let("r", call(:ratio, [:variable("a"), :variable("b")]), :variable("r"))
  by_name = List.filled(size, call(:heavy, [:variable("k")]))
  columns = [call(:heavy, [constants(size)])] + by_name + [ratio, root, root]

  title = "a table of {size} constants"
  named = reused(title, :let("k", constants(size), call(:add, columns)))
  expect_count(title, 4, count_lets(named))
  expect_count(title, 27, cost(named))
}

// The name of a schedule's nth step. Every schedule starts from x.
pub fn step(stem: Str, n: Int) -> Formula {
  :variable(if n == 0 { "x" } else { "{stem}{n}" })
}

pub fn with_lets(take lets: List<(Text, Formula)>, take body: Formula) -> Formula {
  while lets.pop() is some((name, value)) { body = :let(name, value, body) }
  body
}

pub data NotShared { title: Text }

// The schedules a and b work out the same thing, so the result has to end in a's last step, twice.
pub fn expect_ending(title: Str, named: Formula, length: Int) {
  last = step("a", length)
  endings = total(named, each => Int(each is :apply(:add, _, parts) and parts == [last, last]))
  if endings != 1 { fail NotShared { title } }
}

fn expect_merged(title: Str, length: Int, step_cost: Int, take lets: List<(Text, Formula)>) {
  named = reused(title, with_lets(lets, call(:add, [step("a", length), step("b", length)])))
  expect_count(title, step_cost * length + 1, cost(named))
  expect_ending(title, named, length)
}

// The second schedule gives part of each step a name.
fn try_named_parts(length: Int) {
  var lets = List<(Text, Formula)>()
  for stem in ["a", "b"] {
    for n in 0..length {
      root = call(:root, [step(stem, n)])
      part = if stem == "a" { root } else { Formula.let("v", root, :variable("v")) }
      lets.push(
        ("{stem}{n + 1}", call(:add, [part, call(:ratio, [step(stem, n), :variable("y")])]))
      )
    }
  }

  expect_merged("{length} steps with named parts", length, 15, lets)
}

// The schedules take turns, and each step of the first has an unused let.
fn try_unused_sums(length: Int) {
  var lets = List<(Text, Formula)>()
  for n in 0..length {
    last = step("a", n)
    sum = Formula.apply(:sum_over, ["i"], [last, last])
    lets.push(("a{n + 1}", :let("u", sum, call(:root, [last]))))
    lets.push(("b{n + 1}", call(:root, [step("b", n)])))
  }

  expect_merged("{length} steps with unused sums", length, 11, lets)
}

fn main() {
  try_table(20_000)
  for length in [800, 10_000] { try_named_parts(length) }
  for length in [2000, 10_000] { try_unused_sums(length) }
}
