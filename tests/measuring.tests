// Plain questions about how an expression is written.
import ../subexpr { Behavior, Expr }
import ./language { Op, describe }

pub fn parts(expr: Expr<Op>) -> List<Expr<Op>> {
  match expr {
    :variable(_) => []
    :let(_, value, body) => [value, body]
    :apply(_, _, operands) => operands
  }
}

// Returns the expression and every one inside it.
pub fn subexpressions(expr: Expr<Op>) -> List<Expr<Op>> {
  var all: List<Expr<Op>> = [expr]
  for part in parts(expr) { all.append(subexpressions(part)) }
  all
}

pub fn total(expr: Expr<Op>, amount: fn(Expr<Op>) -> Int) -> Int {
  var sum = amount(expr)
  match expr {
    :variable(_) => {}
    :let(_, value, body) => sum += total(value, amount) + total(body, amount)
    :apply(_, _, operands) => for operand in operands { sum += total(operand, amount) }
  }

  sum
}

pub fn written_cost(expr: Expr<Op>) -> Int {
  total(expr, each => if each is :apply(op, _, _) { Int(describe(op).cost) } else { 0 })
}

pub fn count_nodes(expr: Expr<Op>) -> Int { total(expr, _ => 1) }

pub fn count_lets(expr: Expr<Op>) -> Int { total(expr, each => Int(each is :let(_, _, _))) }

// The new names are those that start with the prefix, so none of the input's lets may.
pub fn count_new_lets(expr: Expr<Op>, prefix: Str = "t") -> Int {
  total(expr, each => Int(each is :let(name, _, _) and name.starts_with(prefix)))
}

// Returns what a result costs as it's written, along with its new names.
pub fn full_cost(expr: Expr<Op>, name_cost: u32, prefix: Str = "t") -> Int {
  written_cost(expr) + count_new_lets(expr, prefix) * name_cost
}

pub fn count_operators(expr: Expr<Op>, behavior: Behavior) -> Int {
  total(expr, each => Int(each is :apply(op, _, _) and describe(op).behavior == behavior))
}

pub fn is_harmless(expr: Expr<Op>) -> Bool {
  count_operators(expr, :can_fail) + count_operators(expr, :has_effects) == 0
}

// This ignores binders, so it's only right for a name that's bound once.
pub fn count_uses(expr: Expr<Op>, name: Str) -> Int {
  total(expr, each => Int(each is :variable(used) and used == name))
}
