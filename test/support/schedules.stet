// Pairs of schedules, a and b, which work out the same thing. Each is a chain of lets that starts
// from x, and whose steps are built on the one before.
import ./formulas { call, cost, count_lets, total }
import ./limits { expect_count, reused }
import ./operators { Formula }

// The values of one step's lets. A let for other work, h, may come ahead of a's.
pub data Step { h: Formula? = none, a: Formula, b: Formula }

pub type Order = in_turns | a_first

// `next` gets the names of a's and b's last steps. The formula ends in the sum of the two.
pub fn schedules(length: Int, order: Order, next: fn(Formula, Formula) -> Step) -> Formula {
  var lets = List<(Text, Formula)>(), later = List<(Text, Formula)>()
  for n in 1..=length {
    Step { h, a, b } = next(step_name("a", n - 1), step_name("b", n - 1))
    if h is some(value) { lets.push(("h{n}", value)) }
    lets.push(("a{n}", a))
    edit of_b = if order == :in_turns { lets } else { later }
    of_b.push(("b{n}", b))
  }

  lets.append(later)
  var body = call(:add, [step_name("a", length), step_name("b", length)])
  while lets.pop() is some((name, value)) { body = :let(name, value, body) }
  body
}

fn step_name(stem: Str, n: Int) -> Formula {
  :variable(if n == 0 { "x" } else { "{stem}{n}" })
}

// The result has to have no b's, and end in a's last step, twice. It has to have this cost too, and
// this many lets, if that's given.
pub fn expect_merged(title: Str, formula: Formula, length: Int, total_cost: Int, let_count: Int?) {
  named = reused(title, formula)
  expect_count("{title}, in cost", total_cost, cost(named))
  if let_count is some(count) { expect_count("{title}, in lets", count, count_lets(named)) }

  b_count = total(named, each => Int(each is :let(name, _, _) and name.starts_with("b")))
  expect_count("{title}, in b's", 0, b_count)

  last = step_name("a", length)
  endings = total(named, each => Int(each is :apply(:add, _, parts) and parts == [last, last]))
  expect_count("{title}, in endings", 1, endings)
}
