// Turns the user's expression into a Tree, and finds the binder of each variable.
import ../subexpr { Description, Expr, NameMismatch, Operand }
import ./tree { Binder, Label, Operator, Symbols, Tree, operand_at }

// The user's operator is only needed again to write the result. `ops` has one for each of the
// tree's operators.
pub data Input<Op: Owned> { tree: Tree, ops: List<Op> }

type Step<Op: Owned> = visit(read Expr<Op>) | open(Binder) | close(Binder)

pub fn read_expr<Op: Key + Copy + Owned>(
  expr: Expr<Op>,
  describe: fn(Op) -> Description,
) -> Input<Op> fails NameMismatch<Op> {
  var symbols = Symbols {}, labels = List<Label>()
  var signatures = Map<(Op, Size, Size), ()>()
  var scopes = Map<Text, List<Binder>>()  // The binders of each name, with the innermost last.
  var steps: List<Step<Op>> = [:visit(expr)]
  while steps.pop() is some(step) {
    match step {
      :open(binder) => scopes.get_or_insert(name_of(symbols, binder), []).push(binder)
      :close(binder) => _ = scopes[name_of(symbols, binder)].pop()
      :visit(:variable(name)) => {
        edit binders = scopes.get_or_insert(name, [])
        if binders.is_empty() { binders.push(symbols.declare(name)) }
        labels.push(:variable(binders[binders.size - 1]))
      }
      :visit(:let(name, value, body)) => {
        binder = symbols.declare(name)
        labels.push(:let(binder))
        steps.append([:close(binder), :visit(body), :open(binder), :visit(value)])
      }
      :visit(:apply(op, names, operands)) => {
        operator = signatures.position_or_insert((op, names.size, operands.size), ())
        if operator == symbols.operators.size {
          symbols.operators.push(operator_for(op, describe(op), names.size, operands.size))
        }

        label = Label.apply(operator, symbols.names.size)
        labels.push(label)
        for name in names { _ = symbols.declare(name) }

        var end = operands.size
        for first in reverse 0..symbols.scope_count(label) {
          binders = symbols.binders_seen(label, first)
          for binder in binders { steps.push(:close(binder)) }
          for operand in reverse operands[first..end] { steps.push(:visit(operand)) }
          for binder in reverse binders { steps.push(:open(binder)) }
          end = first
        }
      }
    }
  }

  Input { tree: Tree(labels, symbols), ops: signatures.map((signature, _) => signature.0) }
}

fn name_of(symbols: Symbols, binder: Binder) -> Str {
  symbols.names[binder] else panic("the user's binders all have names")
}

fn operator_for<Op: Copy + Owned>(
  op: Op,
  description: Description,
  name_count: Size,
  arity: Size,
) -> Operator fails NameMismatch<Op> {
  operands = describe_operands(description.operands, arity)

  // With a name that no operand binds, a description that forgot to say so would let work be lifted
  // out of that name's scope. An operand that's described and left out has said so.
  described = Set.of(description.operands.flat_map(operand => operand.binds)).keys().sorted()
  has_spare_name = described.count(position => position < name_count) < name_count
  lacks_name = operands.any(operand => operand.binds.any(position => position >= name_count))
  if has_spare_name or lacks_name { fail NameMismatch { operator: op, name_count, described } }

  Operator { behavior: description.behavior, cost: description.cost, name_count, arity, operands }
}

// Returns the entries that this many operands use. The passes take the operands that always run to
// come first. One that's listed after another kind might really run before it or after it, so it
// counts as conditional, which is safe either way.
fn describe_operands(listed: [Operand], arity: Size) -> List<Operand> {
  claim result.size == min(arity, max(listed.size, 1))
  claim every slot in 0..arity {
    spec operand = operand_at(result, slot)
    spec given = listed_for(listed, slot)
    spec is_late = given.timing == :always
      and any earlier in 0..slot { listed_for(listed, earlier).timing != :always }
    operand.binds == given.binds
      and operand.timing == if is_late { :conditionally } else { given.timing }
  }

  var operands = List<Operand>(), is_leading = true
  for slot in 0..min(arity, max(listed.size, 1)) {
    invariant is_leading
      == every earlier in 0..slot { listed_for(listed, earlier).timing == :always }

    var operand = listed.get(slot) else Operand { timing: :always }
    if operand.timing != :always {
      is_leading = false
    } else if not is_leading {
      operand.timing = :conditionally
    }

    operands.push(operand)
  }

  operands
}

spec fn listed_for(listed: [Operand], slot: Int) -> Operand {
  if listed.is_empty() { Operand { timing: :always } } else { listed[min(slot, listed.size - 1)] }
}
