// Inlines very many trivial names.
import ./support/formulas { call, column, nest, term }
import ./support/limits { expect_inlined }
import ./support/operators { Formula, terms }

fn main() {
  a = Formula.variable("a")
  twelve = call(:number(12), [])
  uses = call(:add, List.filled(terms, a))

  expect_inlined("a chain of aliases", 0, nest((_, body) => :let("a", a, body), uses))

  // The lets inside a value mustn't be gone through again for each copy.
  inside = nest((_, body) => :let("a", a, body), a)
  expect_inlined("a value that's full of lets", 0, :let("a", call(:free, [inside, inside]), uses))

  // Each value is a literal only once the one inside it is, and an unused let has gone.
  nested = nest((n, value) => :let("a", :let("u", term(:add, n), value), a), twelve)
  expect_inlined("values inside values", 0, :let("a", nested, uses))

  // Every other value has too many nodes. The last is used once.
  expect_inlined("a chain that would double at each step", terms / 2 - 1, column("a", _ => :free))

  loops = nest((_, body) => :apply(:sum, ["x"], [call(:add, [a, :variable("x"), body])]))
  expect_inlined("loops that would all capture", 0, :let("a", term(:free, 0), loops))

  columns = List.filled_by(terms, n => Formula.let("a", twelve, call(:add, [term(:root, n), a, a])))
  expect_inlined("many columns with constants", 0, call(:add, columns))
}
