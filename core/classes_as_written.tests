import ../tests/language { describe, parse }
import ../tests/samples { sample }
import ./reading { read_expr }

// Whether the first and last operands of a list mean the same thing.
fn ends_agree(text: Str) -> Bool {
  tree = read_expr(parse(text), describe).tree
  classes = find_meanings(tree).classes
  ends = tree.children(0)
  classes[ends[0]] == classes[ends[ends.size - 1]]
}

test ends_agree {
  "(list (+ a b) (+ a b))"                               => true
  "(list (+ a b) (+ b a))"                               => false
  "(list (sum [i] n (* i x)) (sum [j] n (* j x)))"       => true
  "(list (sum [i] n (* i x)) (sum [x] n (* x x)))"       => false
  "(list (let a 1 (let b 2 a)) (let b 1 (let a 2 b)))"   => true
  "(list (let a 1 (let b 2 a)) (let a 1 (let b 2 b)))"   => false
  "(list (pair [a b] x (+ a b)) (pair [b a] x (+ a b)))" => false
  "(list (switch [a b] x a b) (switch [b a] x b a))"     => true
}

// The plain version: spells a subtree out, with each variable that it binds as the distance to the
// node that binds it, and each other one as the operand that its binder is in scope for.
fn spelled_out(tree: Tree, top: Int, at: Int) -> Text {
  parts = tree.children(at).map(child => spelled_out(tree, top, child)).join(" ")
  match tree.nodes[at].label {
    :let(_) => "(let {parts})"
    :apply(operator, _) => "({operator} {parts})"
    :variable(binder) => {
      scope = scope_of(tree, at)
      if scope <= top { return "outer:{binder}:{scope}" }
      owner = tree.nodes[scope].parent
      "inner:{owner - top}:{binder - tree.nodes[owner].label.first_binder()}"
    }
  }
}

fn scope_of(tree: Tree, variable: Int) -> Int {
  :variable(binder) = tree.nodes[variable].label else return 0
  var at = variable
  while at > 0 and not tree.binders_entering(at).has(binder) { at = tree.nodes[at].parent }
  at
}

test "classes and homes agree with a plain version" (seed: u16) {
  for round in 0..20 {
    tree = read_expr(sample(Int(seed) * 20 + round, 60), describe).tree
    meanings = find_meanings(tree)
    texts = List.filled_by(tree.nodes.size, at => spelled_out(tree, at, at))
    for at, node in tree.nodes {
      expect meanings.classes.find(meanings.classes[at]) == texts.find(texts[at])

      scopes = List.filled_by(node.end - at, offset => scope_of(tree, at + offset))
      expect meanings.homes[at] == (scopes.filter(scope => scope <= at).max() else 0)
    }
  }
}
