// Runs the package on very deep and very wide expressions. Each has a shape that would overflow the
// stack, or take quadratic time, if some pass were written in the obvious way.
import subexpr { Timing }
import ./support/formulas { call, nest, term }
import ./support/limits { expect_inlined, expect_named }
import ./support/operators { Formula, Sight, terms }

// These have names that share a way, or that turn out not to pay.
fn try_weighing() {
  way = List.filled_by(terms, n => if n % 2 == 0 {
    term(:cheap_divide, n)
  } else {
    call(:tick, [])
  })

  roots = List.filled_by(terms, n => term(:root, n / 2))
  expect_named(
    "a group behind a long way",
    terms + terms / 2,
    call(:add, way + roots),
    name_cost: 3,
  )
  expect_named("a group that nearly pays", 0, call(:add, way + roots), name_cost: 4)

  wrapped = List.filled_by(terms, n => call(:free, [term(:root, n / 2)]))
  expect_named("many names that save nothing", terms / 2, call(:add, wrapped + roots))

  deep = nest((_, inner) => call(:free, [inner]), term(:root, 0))
  expect_named("a deep value that saves nothing", 1, call(:add, [deep, deep, term(:root, 0)]))

  // In each branch, the search has to choose between rivals, and misses the repeat in the middle.
  rivals = List.filled_by(terms / 20, n => {
    (inner, tick) = (term(:dear_divide, n), call(:tick, []))
    middle = call(:dear_divide, [inner, :variable("y")])
    outer = call(:cheap_divide, [middle, inner])
    call(:add, [tick, tick, tick, outer, outer, middle])
  })

  expect_named(
    "many rivals",
    5 * rivals.size,
    call(:choose, [Formula.variable("x")] + rivals),
    name_cost: 3,
  )

  // Each link pays only while the one before it has names, and the first can't. That takes the most
  // tries of any shape that we know.
  var chain = term(:root, -1)
  for n in 0..terms / 10 {
    pair = term(:root, terms + n)
    chain =
      call(:add, [term(:cheap_divide, n), term(:root, n - 1), term(:root, n), pair, pair, chain])
  }

  beside = call(:add, [term(:root, -2), term(:root, -2)])
  expect_named("a chain of groups", 1, call(:add, [chain, beside]), name_cost: 6)
}

fn main() {
  // Each repeat is bound above the last, and takes all the earlier ones along. The first and
  // last roots aren't repeated, and the first needs a name to stay ahead.
  long_sum = nest((n, rest) => call(:add, [rest, term(:root, n), term(:root, n - 1)]))
  expect_named("a long sum", terms, long_sum)

  all_twice = List.filled_by(2 * terms, n => term(:root, n % terms))
  expect_named("a wide list", terms, call(:add, all_twice))

  // The divisions that come first would cost more names than the repeat can save.
  crowded = List.filled_by(2 * terms, n => term(:cheap_divide, min(n, terms)))
  expect_named("a repeat that never pays", 0, call(:add, crowded))

  try_weighing()

  branches = nest((_, rest) => call(:choose, [:variable("x"), term(:root, 0), rest]))
  expect_named("nested conditions", 0, branches)

  every_index = call(:add, List.filled_by(terms, n => Formula.variable("i{n}")))
  loops = nest((n, body) => :apply(:sum, ["i{n}"], [body]), every_index)
  expect_named("nested binders", 1, call(:add, [loops, loops]))

  in_order = nest((n, body) => :let("i{terms - 1 - n}", term(:root, n), body), every_index)
  expect_inlined("lets in order", 0, in_order)

  out_of_order = nest((n, body) => :let("i{n}", term(:root, n), body), every_index)
  expect_inlined("lets out of order", terms - 1, out_of_order)

  shadowing = nest((n, body) => :let("x", term(:add, n), body))
  expect_inlined("one name for every let", 0, shadowing)

  // However an operator's names are spread over its operands, they mustn't multiply.
  columns = List.filled_by(terms, n => "c{n}")
  outputs = columns.map(name => Formula.variable(name))
  for sight in Sight.all {
    for timing in Timing.all {
      query = Formula.apply(:select(sight, timing), columns, outputs)
      title = "a wide query, {sight}, {timing}"
      expect_named("{title}, twice", 1, call(:add, [query, query]))
      expect_inlined("{title}, in a let", 0, :let("q", query, :variable("q")))
    }
  }
}
