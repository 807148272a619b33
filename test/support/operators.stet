// The operators that the scripts build their formulas from.
import subexpr { Description, Expr, Operand, Timing }

// How deep or wide a large formula is.
pub const terms = 100_000

pub type Op =
  | number(Int)
  | add
  | heavy
  | free
  | cheap_divide
  | dear_divide
  | root
  | tick
  | choose
  | sum
  | sum_over
  | select(Sight, Timing)

pub type Formula = Expr<Op>

// Which of a select's many operands see which of its many names.
pub type Sight = every_operand | all_but_first | only_first | one_name_each

pub fn describe(op: Op) -> Description {
  always = Operand { timing: :always }
  match op {
    :number(_) | :free => Description { behavior: :harmless, cost: 0 }
    :add => Description { behavior: :harmless }
    :heavy => Description { behavior: :harmless, cost: 10 }
    :cheap_divide => Description { behavior: :can_fail }
    :dear_divide => Description { behavior: :can_fail, cost: 4 }
    :root => Description { behavior: :can_fail, cost: 10 }
    :tick => Description { behavior: :has_effects }
    :choose => Description {
      behavior: :harmless,
      operands: [always, Operand { timing: :conditionally }],
    }
    :sum => Description {
      behavior: :harmless,
      operands: [Operand { timing: :repeatedly, binds: [0] }],
    }
    :sum_over => Description {
      behavior: :harmless,
      operands: [always, Operand { timing: :repeatedly, binds: [0] }],
    }
    :select(sight, timing) => Description { behavior: :harmless, operands: seeing(sight, timing) }
  }
}

fn seeing(sight: Sight, timing: Timing) -> List<Operand> {
  all = Operand { timing, binds: List.filled_by(terms, n => n) }
  match sight {
    :every_operand => [all]
    :all_but_first => [Operand { timing: :always }, all]
    :only_first => [all, Operand { timing }]
    :one_name_each => List.filled_by(terms, n => Operand { timing, binds: [n] })
  }
}
