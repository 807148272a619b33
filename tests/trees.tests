// Makes trees that are written by hand, for tests of the passes.
import ../core/reading { Input, read_expr }
import ../core/tree { Binder, Label, Tree }
import ../subexpr { Expr }
import ./language { Op, describe, parse }

// Reads the trees from before and after a rewrite, which may well be wrong. Each name stands for
// one binder throughout both, even where it's out of that binder's scope.
pub fn read_pair(first: Str, second: Str) -> (Tree, Tree) {
  both = read_expr(Expr.apply(Op.list, [], [parse(first), parse(second)]), describe).tree
  labels = both.nodes.map(node => match node.label {
    :variable(binder) => Label.variable(by_name(both, binder))
    :let(binder) => :let(by_name(both, binder))
    :apply(operator, binder) if both.symbols.name_count(node.label) > 0 =>
      :apply(operator, by_name(both, binder))
    :apply(_, _) => node.label
  })

  middle = both.nodes[1].end
  (Tree(labels[1..middle], both.symbols), Tree(labels[middle..], both.symbols))
}

fn by_name(tree: Tree, binder: Binder) -> Binder {
  tree.symbols.names.find(tree.symbols.names[binder]) else panic("it has its own name")
}

// The names that start with t count as the package's own.
pub fn read_with_new_names(text: Str) -> Input<Op> {
  input = read_expr(parse(text), describe)
  var symbols = input.tree.symbols
  for edit name in symbols.names {
    if name?.starts_with("t") == true { name = none }
  }

  Input { tree: Tree(input.tree.nodes.map(node => node.label), symbols), ops: input.ops }
}
