import ../tests/language { describe, parse }
import ./reading { read_expr }
import ./rewriting { Changes, NewLet, rewrite }

// Binds the first of these nodes at the root, and puts the name in place of them all.
fn with_name(tree: Tree, copies: [Int]) -> Tree {
  var symbols = tree.symbols, changes = Changes {}
  binder = symbols.declare(none)
  changes.lets[0] = [NewLet { binder, value: copies[0] }]
  for at in copies { changes.replacements[at] = :variable(binder) }
  rewrite(tree, changes, symbols)
}

test "a name whose value is just another name doesn't pay" {
  tree = read_expr(parse("(list (heavy x) (heavy x) (heavy x))"), describe).tree
  named = with_name(tree, [1, 3])
  expect review(tree, named, 1, [], is_picky: false) is none

  // This takes over the first name's whole value, and the third copy.
  expect review(tree, with_name(named, [1, 6]), 1, [], is_picky: false) is not none
}
