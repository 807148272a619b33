// Pairs of schedules, a and b. Each is a chain of lets, whose steps are built on the one before.
import ./formulas { total }
import ./operators { Formula }

// The name of a schedule's nth step. Every schedule starts from x.
pub fn step(stem: Str, n: Int) -> Formula {
  :variable(if n == 0 { "x" } else { "{stem}{n}" })
}

pub fn with_lets(take lets: List<(Text, Formula)>, take body: Formula) -> Formula {
  while lets.pop() is some((name, value)) { body = :let(name, value, body) }
  body
}

pub data NotShared { title: Text }

// The schedules a and b work out the same thing, so the result has to end in a's last step, twice.
pub fn expect_ending(title: Str, named: Formula, length: Int) {
  last = step("a", length)
  endings = total(named, each => Int(each is :apply(:add, _, parts) and parts == [last, last]))
  if endings != 1 { fail NotShared { title } }
}
