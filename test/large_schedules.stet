// Runs `reuses_names` on pairs of long schedules, in which each step of b is a copy of a's only
// once an alias has gone from it. That alias comes to light only once the step before has gone.
import ./support/formulas { call, cost, count_lets, total }
import ./support/limits { expect_count, reused }
import ./support/operators { Formula, Op }
import ./support/schedules { expect_ending, step, with_lets }

type Lets = List<(Text, Formula)>

fn sum(name: Str, over: Formula, take body: Formula) -> Formula {
  :apply(:sum_over, [name], [over, body])
}

fn schedules(lets: Lets, length: Int) -> Formula {
  with_lets(lets, call(:add, [step("a", length), step("b", length)]))
}

// The result has to have this cost and this many lets, with none of the b's among them.
fn expect_merged(title: Str, formula: Formula, length: Int, total_cost: Int, let_count: Int) {
  named = reused(title, formula)
  expect_count("{title}, in cost", total_cost, cost(named))
  expect_count("{title}, in lets", let_count, count_lets(named))
  b_count = total(named, each => Int(each is :let(name, _, _) and name.starts_with("b")))
  expect_count("{title}, in b's", 0, b_count)
  expect_ending(title, named, length)
}

// Each b has an unused let for its a.
fn pairs_of_steps(length: Int) -> Lets {
  y = Formula.variable("y")
  var lets = Lets()
  for n in 0..length {
    lets.push(("a{n + 1}", sum("i", step("a", n), y)))
    lets.push(("b{n + 1}", sum("i", step("b", n), :let("u", sum("j", step("b", n), y), y))))
  }

  lets
}

fn try_pairs(length: Int) {
  lets = pairs_of_steps(length)
  expect_merged("{length} pairs", schedules(lets, length), length, length + 1, length)

  apart = lets.sorted_by(((name, _)) => name.starts_with("b"))
  expect_merged("{length} a's, then b's", schedules(apart, length), length, length + 1, length)
}

// A large report has few rounds, so a short schedule is enough to use them up.
fn try_beside_wide_column() {
  wide = List.filled_by(12_000, n => call(:add, [:variable("k{n + 1}"), call(:number(1), [])]))
  report = call(:add, [call(:add, wide), schedules(pairs_of_steps(60), 60)])
  expect_merged("60 pairs in a large report", report, 60, 12_063, 60)
}

// Each step starts with an h. Its b has an unused let that does the same to `used`, j or i.
fn triples_of_steps(length: Int, op: Op, used: Str) -> Formula {
  i = Formula.variable("i")
  var lets = Lets()
  for n in 0..length {
    unused = sum("j", step("b", n), call(op, [:variable(used)]))
    lets.push(("h{n + 1}", sum("j", step("a", n), call(op, [:variable("j")]))))
    lets.push(("a{n + 1}", sum("i", step("a", n), i)))
    lets.push(("b{n + 1}", sum("i", step("b", n), :let("u", unused, i))))
  }

  schedules(lets, length)
}

data Changed { title: Text }

fn try_triples(length: Int) {
  for op in [Op.heavy, :root] {
    formula = triples_of_steps(length, op, "j")
    expect_merged("{length} triples with {op}", formula, length, 12 * length + 1, 2 * length)
  }

  // No u is a copy of an h here, and each can fail.
  title = "{length} triples with lookalikes"
  lookalikes = triples_of_steps(length, :root, "i")
  if reused(title, lookalikes) != lookalikes { fail Changed { title } }
}

// No v is an alias or a copy, so these stay apart, as README.md says.
fn try_named_bodies(length: Int) {
  work = call(:heavy, [:variable("i")])
  var lets = Lets()
  for n in 0..length {
    lets.push(("a{n + 1}", sum("i", step("a", n), work)))
    lets.push(("b{n + 1}", sum("i", step("b", n), :let("v", work, :variable("v")))))
  }

  (title, formula) = ("{length} pairs with named bodies", schedules(lets, length))
  if reused(title, formula) != formula { fail Changed { title } }
}

// Loops inside loops, with all of their names used in the innermost. `inside` wraps that body.
fn nested_loops(depth: Int, over: Formula, inside: fn(take Formula) -> Formula) -> Formula {
  var body = inside(call(:add, List.filled_by(depth, n => Formula.variable("i{n}"))))
  for n in 0..depth { body = sum("i{n}", over, body) }
  body
}

// The alias is at the bottom of each b, so every loop around it changes when it goes.
fn try_deep_steps(length: Int, depth: Int) {
  var lets = Lets()
  for n in 0..length {
    (a, b) = (step("a", n), step("b", n))
    lets.push(("h{n + 1}", sum("j", a, call(:root, [:variable("j")]))))
    lets.push(("a{n + 1}", nested_loops(depth, a, body => body)))
    unused = sum("j", b, call(:root, [:variable("j")]))
    lets.push(("b{n + 1}", nested_loops(depth, b, body => :let("u", unused, body))))
  }

  title = "{length} steps of {depth} loops"
  expect_merged(title, schedules(lets, length), length, (12 + depth) * length + 1, 2 * length)
}

// Every loop in this column has to be numbered, when the schedules beside it use up the passes.
fn try_beside_deep_column(depth: Int) {
  deep = nested_loops(depth, :variable("z"), body => body)
  report = call(:add, [deep, schedules(pairs_of_steps(60), 60)])
  expect_merged("60 pairs beside {depth} loops", report, 60, depth + 63, 60)
}

fn main() {
  for length in [400, 10_000] {
    try_pairs(length)
    try_triples(length)
  }

  try_beside_wide_column()
  try_named_bodies(1000)
  try_deep_steps(200, 200)
  try_beside_deep_column(50_000)
}
