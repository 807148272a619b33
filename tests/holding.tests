// Judges whether a result redoes work that one of the user's names holds, or has an alias. It's a
// slow model, and uses none of the passes that find copies.
import ../core/reading { read_expr }
import ../core/tree { Binder, Tree }
import ../subexpr { Expr }
import ./language { Op, describe, parse }
import ./measuring { subexpressions, total, written_cost }
import ./paying { new_prefix }

// Writes a subtree out in full, with each name as its value. `inner` has the binders of the
// operators that have been entered.
pub fn spelled_out(tree: Tree, at: Int, inner: List<Binder> = []) -> Text {
  node = tree.nodes[at]
  if node.behavior == :has_effects { return "effect:{at}" }
  match node.label {
    :variable(binder) => {
      owner = tree.nodes.find_where(each => each.label == :let(binder))
      if owner is some(let_at) { return spelled_out(tree, let_at + 1, inner) }
      if inner.find_last_where(each => each == binder) is some(i) {
        "in:{i}"
      } else {
        "out:{binder}"
      }
    }
    :let(_) => "(let {tree.children(at).map(child => spelled_out(tree, child, inner)).join(" ")})"
    :apply(operator, first) => {
      deeper = inner + List.filled_by(tree.symbols.name_count(node.label), i => first + i)
      "({operator} {tree.children(at).map(child => spelled_out(tree, child, deeper)).join(" ")})"
    }
  }
}

pub fn redoes_held_work(expr: Expr<Op>) -> Bool {
  tree = read_expr(expr, describe).tree
  texts = List.filled_by(tree.nodes.size, at => spelled_out(tree, at))
  parts = subexpressions(expr)
  for at, part in parts {
    if part is not :let(_, _, _) or is_new_let(part) { continue }
    var body = at + 1
    while parts[body] is :let(_, _, _) { body = tree.nodes[body + 1].end }

    held: List<Text> = if tree.nodes[at + 1].behavior == :has_effects {
      []
    } else {
      [texts[at + 1], texts[body]]
    }

    for inner in tree.nodes[at + 1].end..tree.nodes[at].end {
      if held.has(texts[inner]) and written_cost(parts[inner]) > 0 { return true }
    }
  }

  false
}

pub fn is_new_let(expr: Expr<Op>) -> Bool {
  expr is :let(name, _, _) and name.starts_with(new_prefix)
}

pub fn has_alias(expr: Expr<Op>) -> Bool {
  total(expr, each => Int(each is :let(_, :variable(_), _))) > 0
}

test "work that's done again would be noticed" {
  expect redoes_held_work(parse("(let r (root x) (let p (heavy r) (if c (root x) p)))"))
  expect redoes_held_work(parse("(let n 1 (let p (sum [i] n i) (sum [j] 1 j)))"))
  expect redoes_held_work(parse("(let p (let n 1 (heavy n)) (heavy 1))"))
  expect not redoes_held_work(parse("(let r (root x) (sum [x] n (root x)))"))
  expect not redoes_held_work(parse("(let a (tick) (let n 1 (+ (tick) 1)))"))
}
