// Runs the package's calls within limits on time and memory, and checks what they give.
import subexpr { NameMismatch, Options, inline_names, name_repeats }
import tasks
import ./formulas { count_lets }
import ./operators { Formula, Op, describe }

// Each case needs a few seconds and 500 MB at most. Quadratic work would need far more.
const limits = tasks.Limits { cpu: :total(15s), memory: 1 << 30 }

pub data WrongCount { title: Text, found: Int, expected: Int }

fn within_limits(title: Str, rewrite: fn() -> Formula fails NameMismatch<Op>) -> Formula {
  start = Clock.monotonic()
  result = tasks.isolated(limits: limits, () => rewrite())
  Console.print("{title}: {count_lets(result)} lets in {Clock.monotonic() - start}")
  result
}

pub fn expect_count(title: Str, expected: Int, found: Int) {
  if found != expected { fail WrongCount { title, found, expected } }
}

fn expect_lets(title: Str, expected: Int, rewrite: fn() -> Formula fails NameMismatch<Op>) {
  expect_count(title, expected, count_lets(within_limits(title, rewrite)))
}

pub fn expect_named(title: Str, expected: Int, formula: Formula, name_cost: u32 = 1) {
  expect_lets(title, expected, () => name_repeats(formula, describe, Options { name_cost }))
}

pub fn expect_inlined(title: Str, expected: Int, formula: Formula) {
  expect_lets(title, expected, () => inline_names(formula, describe))
}

pub fn reused(title: Str, formula: Formula) -> Formula {
  within_limits(title, () => name_repeats(formula, describe, Options { reuses_names: true }))
}

pub fn expect_reused(title: Str, expected: Int, formula: Formula) {
  expect_count(title, expected, count_lets(reused(title, formula)))
}
