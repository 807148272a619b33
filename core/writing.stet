// Turns a Tree back into an expression over the user's operators.
import ../subexpr { Expr }
import ./spelling { spell_binders }
import ./tree { Tree }

pub fn write_expr<Op: Copy + Owned>(tree: Tree, ops: [Op], prefix: Str) -> Expr<Op> {
  names = spell_binders(tree, prefix)

  // Going backward leaves each node's operands on top of this stack, with the first one uppermost.
  var finished = List<Expr<Op>>()
  for node in reverse tree.nodes {
    expr: Expr<Op> = match node.label {
      :variable(binder) => :variable(names[binder])
      :let(binder) => {
        value = next(edit finished)
        :let(names[binder], value, next(edit finished))
      }
      :apply(index, first) => {
        operator = tree.symbols.operators[index]
        operands = List.filled_by(operator.arity, _ => next(edit finished))
        :apply(ops[index], copy names[first..first + operator.name_count], operands)
      }
    }

    finished.push(expr)
  }

  next(edit finished)
}

fn next<Op: Owned>(edit finished: List<Expr<Op>>) -> Expr<Op> {
  finished.pop() else panic("a tree has every operand")
}
