// Finds repeated work in an expression and gives it local names, or inlines needless names again.
// The rewritten expression gives the same value, the same failure and the same effects.
//
// The operators are a type of your own, and a function of yours gives each one's Description.

pub module

import ./core/inlining { inline_lets }
import ./core/reading { read_expr }
import ./core/reusing { reuse_and_share }
import ./core/sharing { share }
import ./core/writing { write_expr }

// An expression over your own operators. A literal is an operator with no operands. A variable
// never changes, and reading it can't fail, so anything that can change is an operator too.
pub type Expr<Op: Owned> =
  | variable(Text)
  // A name, its value and the body that sees it. The value is evaluated first, exactly once.
  | let(Text, Expr<Op>, Expr<Op>)
  // An operator, the names that it binds (usually none) and its operands.
  | apply(Op, List<Text>, List<Expr<Op>>)

// The most that an operator does by itself, leaving aside its operands.
pub type Behavior =
  // It always gives a value, and the same one for the same operands.
  | harmless
  // It may fail or never finish, but it always does the same for the same operands.
  | can_fail
  // It changes something, or depends on something that changes. It may also fail.
  | has_effects

// When an operator evaluates one of its operands.
pub type Timing =
  // Exactly once, from left to right, before the operator does anything itself. A failure there is
  // the operator's failure too.
  | always
  // At most once, as a branch is. Also use this if the operator catches the operand's failure.
  | conditionally
  // Any number of times, now or later, as the body of a loop or a function is.
  | repeatedly

// `binds` lists the names that this operand sees, by their positions among the operator's names. If
// two of them are spelled alike, the later one in `binds` hides the earlier.
pub data Operand { timing: Timing, binds: List<Size> = [] }

// What the package needs to know about an operator.
pub data Description {
  behavior: Behavior,
  // What it costs by itself, in any unit. Give a literal 0, so that it's never named.
  cost: u32 = 1,
  // The last of these also describes any further operands. With none, they all run `:always`.
  operands: List<Operand> = [],
}

// An operator came with `name_count` names, but its description has its operands bind the names at
// the positions `described`. Those have to include all of the names, and the operands that it came
// with mustn't bind any others.
pub data NameMismatch<Op: Owned> { operator: Op, name_count: Size, described: List<Size> }

NameMismatch<Op> is Shown {
  fn text(self) -> Text {
    given = @name_count.with_noun("name", "names")
    "an operator has {given}, but is described as binding those at positions {@described}"
  }
}

pub data Options {
  // What one new name costs, in the unit of the operators' costs. Each new name saves something,
  // and at least this much, unless it makes way for names that save enough to cover it too.
  name_cost: u32 = 1,
  // Whether harmless work may be lifted out of a condition or a loop, to be shared with a copy
  // elsewhere. That makes the expression smaller, but a run may do work that it used to skip.
  lifts_from_conditions: Bool = true,
  // New names are this and a number, and differ from every name in the expression.
  prefix: Text = "t",
  // Whether your own lets serve as names for repeats. Each of your names is then read as its value,
  // and replaces the copies of that. Its let moves up to reach more of them, and aliases go.
  reuses_names: Bool = false,
}

// Binds each worthwhile repeat to a fresh name, at the deepest safe point.
pub fn name_repeats<Op: Key + Copy + Owned>(
  expr: Expr<Op>,
  describe: fn(Op) -> Description,
  options: Options = Options {},
) -> Expr<Op> fails NameMismatch<Op> {
  input = read_expr(expr, describe)
  named = if options.reuses_names {
    reuse_and_share(input.tree, options)
  } else {
    share(input.tree, options)
  }

  write_expr(named, input.ops, options.prefix)
}

// Inlines each name that's used once, and removes each unused one whose value is harmless. A name
// stays if its value would run more often, or would fail or have its effects at another time.
//
// But a trivial value is written out at every use. That's one that is harmless, costs nothing, has
// at most three nodes and binds no name, such as a literal or a variable.
pub fn inline_names<Op: Key + Copy + Owned>(
  expr: Expr<Op>,
  describe: fn(Op) -> Description,
) -> Expr<Op> fails NameMismatch<Op> {
  input = read_expr(expr, describe)
  write_expr(inline_lets(input.tree), input.ops, Options {}.prefix)
}
