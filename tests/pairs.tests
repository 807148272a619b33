// Makes the trees from before and after a rewrite that's written by hand, and may well be wrong.
import ../core/reading { read_expr }
import ../core/tree { Binder, Label, Symbols, Tree }
import ../subexpr { Expr }
import ./language { Op, describe, parse }

// Each name stands for one binder throughout both, even where it's out of that binder's scope.
pub fn read_pair(first: Str, second: Str) -> (Tree, Tree) {
  both = read_expr(Expr.apply(Op.list, [], [parse(first), parse(second)]), describe).tree
  labels = both.nodes.map(node => match node.label {
    :variable(binder) => Label.variable(by_name(both, binder))
    :let(binder) => :let(by_name(both, binder))
    :apply(operator, binder) if both.symbols.name_count(node.label) > 0 =>
      :apply(operator, by_name(both, binder))
    :apply(_, _) => node.label
  })

  middle = both.nodes[1].end
  (Tree(labels[1..middle], both.symbols), Tree(labels[middle..], both.symbols))
}

fn by_name(tree: Tree, binder: Binder) -> Binder {
  tree.symbols.names.find(tree.symbols.names[binder]) else panic("it has its own name")
}
