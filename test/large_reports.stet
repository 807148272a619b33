// Runs `reuses_names` on large reports with lets of their own, within the limits of large.stet.
import subexpr { Options, name_repeats }
import ./large { Formula, call, count_lets, describe, expect_count, total, within_limits }

pub fn reused(title: Str, formula: Formula) -> Formula {
  within_limits(title, () => name_repeats(formula, describe, Options { reuses_names: true }))
}

// This counts the new names too, which are those that start with t.
pub fn cost(formula: Formula) -> Int {
  total(formula, each => match each {
    :variable(_) => 0
    :let(name, _, _) => Int(name.starts_with("t"))
    :apply(op, _, _) => Int(describe(op).cost)
  })
}

pub fn constants(size: Int) -> Formula {
  call(:free, List.filled_by(size, n => call(:number(n), [])))
}

// One column writes out the table that all the others use by name.
fn try_table(size: Int) {
  root = call(:root, [:variable("x")])
  ratio = Formula.let("r", call(:ratio, [:variable("a"), :variable("b")]), :variable("r"))
  by_name = List.filled(size, call(:heavy, [:variable("k")]))
  columns = [call(:heavy, [constants(size)])] + by_name + [ratio, root, root]

  title = "a table of {size} constants"
  named = reused(title, :let("k", constants(size), call(:add, columns)))
  expect_count(title, 4, count_lets(named))
  expect_count(title, 27, cost(named))
}

fn main() { try_table(20_000) }
