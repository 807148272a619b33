// Builds and measures large formulas. None of this recurses, since they can be very deep.
import ./operators { Formula, Op, describe, terms }

pub fn call(op: Op, take operands: List<Formula>) -> Formula { :apply(op, [], operands) }

// Work that's like no other, unless it has the same number.
pub fn term(op: Op, n: Int) -> Formula { call(op, [:variable("x"), call(:number(n), [])]) }

pub fn sum(name: Str, over: Formula, take body: Formula) -> Formula {
  :apply(:sum_over, [name], [over, body])
}

pub fn nest(
  step: fn(Int, take Formula) -> Formula,
  take inner: Formula = :variable("x"),
) -> Formula {
  for n in 0..terms { inner = step(n, inner) }
  inner
}

pub fn constants(size: Int) -> Formula {
  call(:free, List.filled_by(size, n => call(:number(n), [])))
}

// Each let's value is `op` of the one before, twice. Written out, the last would be far too large.
pub fn chain(stem: Str, op: fn(Int) -> Op, length: Int, take body: Formula) -> Formula {
  for n in reverse 0..length {
    last = Formula.variable(if n == 0 { "x" } else { "{stem}{n}" })
    body = :let("{stem}{n + 1}", call(op(n), [last, last]), body)
  }

  body
}

pub fn column(stem: Str, op: fn(Int) -> Op, length: Int = terms) -> Formula {
  chain(stem, op, length, :variable("{stem}{length}"))
}

// Adds up an amount for each node.
pub fn total(formula: Formula, amount: fn(Formula) -> Int) -> Int {
  var sum = 0, waiting: List<read Formula> = [formula]
  while waiting.pop() is some(next) {
    sum += amount(next)
    match next {
      :variable(_) => {}
      :let(_, value, body) => {
        waiting.push(value)
        waiting.push(body)
      }
      :apply(_, _, operands) => for operand in operands { waiting.push(operand) }
    }
  }

  sum
}

pub fn count_lets(formula: Formula) -> Int { total(formula, each => Int(each is :let(_, _, _))) }

// This counts the new names too, which are those that start with t.
pub fn cost(formula: Formula) -> Int {
  total(formula, each => match each {
    :variable(_) => 0
    :let(name, _, _) => Int(name.starts_with("t"))
    :apply(op, _, _) => Int(describe(op).cost)
  })
}
