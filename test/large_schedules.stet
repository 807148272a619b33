// Runs `reuses_names` on pairs of long schedules, in which each step of b is a copy of a's only
// once an alias has gone from it. That alias comes to light only once the step before has gone.
import ./support/formulas { call, sum }
import ./support/limits { reused }
import ./support/operators { Formula, Op }
import ./support/schedules { Order, Step, expect_merged, schedules }

// Each b has an unused let for its a.
fn pairs_of_steps(length: Int, order: Order = :in_turns) -> Formula {
  y = Formula.variable("y")
  schedules(length, order, (a, b) => Step {
    a: sum("i", a, y),
    b: sum("i", b, :let("u", sum("j", b, y), y)),
  })
}

fn try_pairs(length: Int) {
  for order in Order.all {
    expect_merged(
      "{length} pairs, {order}",
      pairs_of_steps(length, order),
      length,
      length + 1,
      length,
    )
  }
}

// A large report has few rounds, so a short schedule is enough to use them up.
fn try_beside_wide_column() {
  wide = List.filled_by(12_000, n => call(:add, [:variable("k{n + 1}"), call(:number(1), [])]))
  report = call(:add, [call(:add, wide), pairs_of_steps(60)])
  expect_merged("60 pairs in a large report", report, 60, 12_063, 60)
}

// Each step starts with an h. Its b has an unused let that does the same to `used`, j or i.
fn triples_of_steps(length: Int, op: Op, used: Str) -> Formula {
  i = Formula.variable("i")
  schedules(length, :in_turns, (a, b) => Step {
    h: sum("j", a, call(op, [:variable("j")])),
    a: sum("i", a, i),
    b: sum("i", b, :let("u", sum("j", b, call(op, [:variable(used)])), i)),
  })
}

data Changed { title: Text }

fn try_triples(length: Int) {
  for op in [Op.heavy, :root] {
    formula = triples_of_steps(length, op, "j")
    expect_merged("{length} triples with {op}", formula, length, 12 * length + 1, 2 * length)
  }

  // No u is a copy of an h here, and each can fail.
  title = "{length} triples with lookalikes"
  lookalikes = triples_of_steps(length, :root, "i")
  if reused(title, lookalikes) != lookalikes { fail Changed { title } }
}

// No v is an alias or a copy, so these stay apart, as README.md says.
fn try_named_bodies(length: Int) {
  work = call(:heavy, [:variable("i")])
  formula = schedules(length, :in_turns, (a, b) => Step {
    a: sum("i", a, work),
    b: sum("i", b, :let("v", work, :variable("v"))),
  })

  title = "{length} pairs with named bodies"
  if reused(title, formula) != formula { fail Changed { title } }
}

// Loops inside loops, with all of their names used in the innermost. `inside` wraps that body.
fn nested_loops(depth: Int, over: Formula, inside: fn(take Formula) -> Formula) -> Formula {
  var body = inside(call(:add, List.filled_by(depth, n => Formula.variable("i{n}"))))
  for n in 0..depth { body = sum("i{n}", over, body) }
  body
}

// The alias is at the bottom of each b, so every loop around it changes when it goes.
fn try_deep_steps(length: Int, depth: Int) {
  work = call(:root, [:variable("j")])
  formula = schedules(length, :in_turns, (a, b) => Step {
    h: sum("j", a, work),
    a: nested_loops(depth, a, body => body),
    b: nested_loops(depth, b, body => :let("u", sum("j", b, work), body)),
  })

  title = "{length} steps of {depth} loops"
  expect_merged(title, formula, length, (12 + depth) * length + 1, 2 * length)
}

// Every loop in this column has to be numbered, when the schedules beside it use up the passes.
fn try_beside_deep_column(depth: Int) {
  deep = nested_loops(depth, :variable("z"), body => body)
  report = call(:add, [deep, pairs_of_steps(60)])
  expect_merged("60 pairs beside {depth} loops", report, 60, depth + 63, 60)
}

fn main() {
  for length in [400, 10_000] {
    try_pairs(length)
    try_triples(length)
  }

  try_beside_wide_column()
  try_named_bodies(1000)
  try_deep_steps(200, 200)
  try_beside_deep_column(50_000)
}
