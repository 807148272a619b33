// Runs the package on very deep and very wide expressions. Each has a shape that would overflow the
// stack, or take quadratic time, if some pass were written in the obvious way.
import subexpr { Description, Expr, NameMismatch, Operand, Options, Timing }
import subexpr { inline_names, name_repeats }
import tasks

pub const terms = 100_000

// Each case needs a few seconds and 500 MB at most. Quadratic work would need far more.
const limits = tasks.Limits { cpu: :total(15s), memory: 1 << 30 }

pub type Op =
  | number(Int)
  | add
  | heavy
  | free
  | divide
  | ratio
  | root
  | tick
  | choose
  | sum
  | sum_over
  | select(Sight, Timing)

pub type Formula = Expr<Op>

// Which of a select's many operands see which of its many names.
pub type Sight = every_operand | all_but_first | only_first | one_name_each

pub data WrongCount { title: Text, found: Int, expected: Int }

pub fn describe(op: Op) -> Description {
  always = Operand { timing: :always }
  match op {
    :number(_) | :free => Description { behavior: :harmless, cost: 0 }
    :add => Description { behavior: :harmless }
    :heavy => Description { behavior: :harmless, cost: 10 }
    :divide => Description { behavior: :can_fail }
    :ratio => Description { behavior: :can_fail, cost: 4 }
    :root => Description { behavior: :can_fail, cost: 10 }
    :tick => Description { behavior: :has_effects }
    :choose => Description {
      behavior: :harmless,
      operands: [always, Operand { timing: :conditionally }],
    }
    :sum => Description {
      behavior: :harmless,
      operands: [Operand { timing: :repeatedly, binds: [0] }],
    }
    :sum_over => Description {
      behavior: :harmless,
      operands: [always, Operand { timing: :repeatedly, binds: [0] }],
    }
    :select(sight, timing) => Description { behavior: :harmless, operands: seeing(sight, timing) }
  }
}

fn seeing(sight: Sight, timing: Timing) -> List<Operand> {
  all = Operand { timing, binds: List.filled_by(terms, n => n) }
  match sight {
    :every_operand => [all]
    :all_but_first => [Operand { timing: :always }, all]
    :only_first => [all, Operand { timing }]
    :one_name_each => List.filled_by(terms, n => Operand { timing, binds: [n] })
  }
}

pub fn call(op: Op, take operands: List<Formula>) -> Formula { :apply(op, [], operands) }

// Work that's like no other, unless it has the same number.
pub fn term(op: Op, n: Int) -> Formula { call(op, [:variable("x"), call(:number(n), [])]) }

pub fn nest(
  step: fn(Int, take Formula) -> Formula,
  take inner: Formula = :variable("x"),
) -> Formula {
  for n in 0..terms { inner = step(n, inner) }
  inner
}

// Adds up an amount for each node.
pub fn total(formula: Formula, amount: fn(Formula) -> Int) -> Int {
  var sum = 0, waiting: List<read Formula> = [formula]
  while waiting.pop() is some(next) {
    sum += amount(next)
    match next {
      :variable(_) => {}
      :let(_, value, body) => {
        waiting.push(value)
        waiting.push(body)
      }
      :apply(_, _, operands) => for operand in operands { waiting.push(operand) }
    }
  }

  sum
}

pub fn count_lets(formula: Formula) -> Int { total(formula, each => Int(each is :let(_, _, _))) }

pub fn within_limits(title: Str, rewrite: fn() -> Formula fails NameMismatch<Op>) -> Formula {
  start = Clock.monotonic()
  result = tasks.isolated(limits: limits, () => rewrite())
  Console.print("{title}: {count_lets(result)} lets in {Clock.monotonic() - start}")
  result
}

pub fn expect_count(title: Str, expected: Int, found: Int) {
  if found != expected { fail WrongCount { title, found, expected } }
}

pub fn expect_lets(title: Str, expected: Int, rewrite: fn() -> Formula fails NameMismatch<Op>) {
  expect_count(title, expected, count_lets(within_limits(title, rewrite)))
}

fn expect_named(title: Str, expected: Int, formula: Formula, name_cost: u32 = 1) {
  expect_lets(title, expected, () => name_repeats(formula, describe, Options { name_cost }))
}

pub fn expect_inlined(title: Str, expected: Int, formula: Formula) {
  expect_lets(title, expected, () => inline_names(formula, describe))
}

// These have names that share a way, or that turn out not to pay.
fn try_weighing() {
  way = List.filled_by(terms, n => if n % 2 == 0 { term(:divide, n) } else { call(:tick, []) })
  roots = List.filled_by(terms, n => term(:root, n / 2))
  expect_named(
    "a group behind a long way",
    terms + terms / 2,
    call(:add, way + roots),
    name_cost: 3,
  )
  expect_named("a group that nearly pays", 0, call(:add, way + roots), name_cost: 4)

  wrapped = List.filled_by(terms, n => call(:free, [term(:root, n / 2)]))
  expect_named("many names that save nothing", terms / 2, call(:add, wrapped + roots))

  deep = nest((_, inner) => call(:free, [inner]), term(:root, 0))
  expect_named("a deep value that saves nothing", 1, call(:add, [deep, deep, term(:root, 0)]))

  // In each branch, the search has to choose between rivals, and misses the repeat in the middle.
  rivals = List.filled_by(terms / 20, n => {
    (inner, tick) = (term(:ratio, n), call(:tick, []))
    middle = call(:ratio, [inner, :variable("y")])
    outer = call(:divide, [middle, inner])
    call(:add, [tick, tick, tick, outer, outer, middle])
  })

  expect_named(
    "many rivals",
    5 * rivals.size,
    call(:choose, [Formula.variable("x")] + rivals),
    name_cost: 3,
  )

  // Each link pays only while the one before it has names, and the first can't. That takes the most
  // tries of any shape that we know.
  var chain = term(:root, -1)
  for n in 0..terms / 10 {
    pair = term(:root, terms + n)
    chain = call(:add, [term(:divide, n), term(:root, n - 1), term(:root, n), pair, pair, chain])
  }

  beside = call(:add, [term(:root, -2), term(:root, -2)])
  expect_named("a chain of groups", 1, call(:add, [chain, beside]), name_cost: 6)
}

fn main() {
  // Each repeat is bound above the last, and takes all the earlier ones along. The first and
  // last roots aren't repeated, and the first needs a name to stay ahead.
  long_sum = nest((n, rest) => call(:add, [rest, term(:root, n), term(:root, n - 1)]))
  expect_named("a long sum", terms, long_sum)

  all_twice = List.filled_by(2 * terms, n => term(:root, n % terms))
  expect_named("a wide list", terms, call(:add, all_twice))

  // The divisions that come first would cost more names than the repeat can save.
  crowded = List.filled_by(2 * terms, n => term(:divide, min(n, terms)))
  expect_named("a repeat that never pays", 0, call(:add, crowded))

  try_weighing()

  branches = nest((_, rest) => call(:choose, [:variable("x"), term(:root, 0), rest]))
  expect_named("nested conditions", 0, branches)

  every_index = call(:add, List.filled_by(terms, n => Formula.variable("i{n}")))
  loops = nest((n, body) => :apply(:sum, ["i{n}"], [body]), every_index)
  expect_named("nested binders", 1, call(:add, [loops, loops]))

  in_order = nest((n, body) => :let("i{terms - 1 - n}", term(:root, n), body), every_index)
  expect_inlined("lets in order", 0, in_order)

  out_of_order = nest((n, body) => :let("i{n}", term(:root, n), body), every_index)
  expect_inlined("lets out of order", terms - 1, out_of_order)

  shadowing = nest((n, body) => :let("x", term(:add, n), body))
  expect_inlined("one name for every let", 0, shadowing)

  // However an operator's names are spread over its operands, they mustn't multiply.
  columns = List.filled_by(terms, n => "c{n}")
  outputs = columns.map(name => Formula.variable(name))
  for sight in Sight.all {
    for timing in Timing.all {
      query = Formula.apply(:select(sight, timing), columns, outputs)
      title = "a wide query, {sight}, {timing}"
      expect_named("{title}, twice", 1, call(:add, [query, query]))
      expect_inlined("{title}, in a let", 0, :let("q", query, :variable("q")))
    }
  }
}
