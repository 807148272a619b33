// A program that uses the package, on formulas with division, a condition, a sum and dice.
import subexpr { Description, Expr, Operand }

type Op = number(Int) | add | multiply | divide | square_root | if_nonzero | sum | roll_die
type Formula = Expr<Op>

fn describe(op: Op) -> Description {
  always = Operand { timing: :always }
  match op {
    :number(_) => Description { behavior: :harmless, cost: 0 }
    :add | :multiply => Description { behavior: :harmless }
    :divide | :square_root => Description { behavior: :can_fail, cost: 4 }
    :roll_die => Description { behavior: :has_effects }
    // The last entry describes both branches.
    :if_nonzero => Description {
      behavior: :harmless,
      operands: [always, Operand { timing: :conditionally }],
    }
    // The second operand runs once for each number up to the first, and sees the sum's one name.
    :sum => Description {
      behavior: :harmless,
      operands: [always, Operand { timing: :repeatedly, binds: [0] }],
    }
  }
}

fn call(op: Op, take operands: List<Formula>) -> Formula { :apply(op, [], operands) }

fn sum(name: Text, limit: Formula, term: Formula) -> Formula { :apply(:sum, [name], [limit, term]) }

fn show(formula: Formula) -> Text {
  match formula {
    :variable(name) => name
    :let(name, value, body) => "(let {name} = {show(value)} in {show(body)})"
    :apply(op, names, operands) => {
      parts = operands.map(show)
      match op {
        :number(n) => "{n}"
        :add => "({parts.join(" + ")})"
        :multiply => parts.join(" * ")
        :divide => "({parts.join(" / ")})"
        :square_root => "sqrt({parts[0]})"
        :if_nonzero => "(if {parts[0]} then {parts[1]} else {parts[2]})"
        :sum => "sum({parts[1]} for {names[0]} to {parts[0]})"
        :roll_die => "roll_die()"
      }
    }
  }
}

fn compare(title: Str, before: Formula, after: Formula) {
  Console.print("{title}\n     {show(before)}\n  => {show(after)}\n")
}

fn show_naming(title: Str, formula: Formula) {
  compare(title, formula, subexpr.name_repeats(formula, describe))
}

fn main() {
  x = Formula.variable("x")
  y = Formula.variable("y")
  i = Formula.variable("i")
  zero = call(:number(0), [])

  length = call(:square_root, [call(:add, [call(:multiply, [x, x]), call(:multiply, [y, y])])])
  unit_sum = call(:add, [call(:divide, [x, length]), call(:divide, [y, length])])
  show_naming("A repeat gets a name.", unit_sum)

  ratio = call(:divide, [x, y])
  guarded = call(:if_nonzero, [y, call(:multiply, [ratio, ratio]), zero])
  show_naming("A division stays behind its test.", guarded)

  roll = call(:roll_die, [])
  show_naming("Two rolls are still two rolls.", call(:add, [roll, roll]))

  square = call(:multiply, [i, i])
  mixed = call(:add, [square, sum("i", x, call(:add, [square, square]))])
  show_naming("The sum's i isn't the outer i.", mixed)

  wordy = Formula.let("unused", square, :let("r", ratio, call(:add, [:variable("r"), x])))
  compare("Needless names go.", wordy, subexpr.inline_names(wordy, describe))
}
