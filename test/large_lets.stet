// Runs `reuses_names` on expressions with very many lets.
import ./support/formulas { call, chain, column, nest, term }
import ./support/limits { expect_reused }
import ./support/operators { Formula, Op, terms }

fn alternating(n: Int) -> Op {
  if n % 2 == 0 { :add } else { :cheap_divide }
}

fn main() {
  expect_reused("a chain of lets", terms, column("a", alternating))
  expect_reused("a chain that costs nothing", terms, column("a", _ => :free))

  inner = column("b", alternating)
  expect_reused("a chain in another's scope", terms, chain("a", alternating, terms, inner))

  // Each of these lets has the one before in its value.
  nested = nest((n, value) => {
    name = Formula.variable("b{n}")
    :let("b{n}", value, call(:add, [name, name]))
  })

  expect_reused("nested lets in a chain's scope", terms, chain("a", _ => :add, terms, nested))

  aliases = call(:add, List.filled(terms, Formula.variable("a")))
  expect_reused(
    "a chain of aliases",
    0,
    nest((_, body) => :let("a", :variable("a"), body), aliases),
  )

  for op in [Op.add, :cheap_divide] {
    both = call(:add, [column("a", _ => op, terms / 2), column("b", _ => op, terms / 2)])
    expect_reused("a chain in two columns, {op}", terms / 2, both)
  }

  columns = List.filled_by(terms / 6, _ => column("a", alternating, 6))
  expect_reused("many columns of six lets", 6, call(:add, columns))

  // This one uses up all the rounds.
  both = call(:add, [
    column("a", alternating, terms / 5),
    chain("b", alternating, terms / 5, :variable("x")),
  ])
  expect_reused("a chain that's too long to share", 2 * terms / 5 - 13, both)

  way = List.filled_by(terms / 2, n => Formula.let("a", term(:cheap_divide, n), :variable("a")))
  expect_reused(
    "many lets that make way",
    terms / 2 + 1,
    call(:add, way + [term(:root, 0), term(:root, 0)]),
  )
}
