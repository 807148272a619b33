import random
import ../tests/language { Op, describe, parse }
import ../tests/running { run }
import ../tests/samples { reports }
import ./checking { reuse_flaw }
import ./reading { read_expr }
import ./rewriting { Changes, rewrite }
import ./writing { write_expr }

fn with_steps(tree: Tree, steps: Steps) -> Tree {
  var changes = Changes {}
  for at, binder in steps { changes.replacements[at] = :variable(binder) }
  rewrite(tree, changes, tree.symbols)
}

// The value of each let that's called p_h is replaced by the name h.
fn passes(text: Str) -> Bool {
  tree = read_expr(parse(text), describe).tree
  var steps = Steps()
  for at in 0..tree.nodes.size {
    binder = tree.holder(at) else continue
    name = tree.symbols.names[binder]?.cut('_').1 else continue
    steps[at] = tree.symbols.names.find_where(each => each == name) else panic("no such name")
  }

  reuse_flaw(tree, with_steps(tree, steps), steps) is none
}

fn after_h_and_a(value: Str) -> Text {
  "(let h (sum [j] x (root j)) (let a (sum [i] x i) (let b_a {value} 1)))"
}

test "work may be a copy once the steps inside it have been taken, if those are right" {
  expect passes(after_h_and_a("(sum [i] x (let u_h (sum [j] x (root j)) i))"))
  expect not passes(after_h_and_a("(sum [i] x (let u_h (sum [j] x (root i)) i))"))
  expect not passes(after_h_and_a("(sum [i] x (let u_h (sum [j] x (root j)) x))"))
  expect not passes(after_h_and_a("(sum [i] x (let u (sum [j] x (root j)) i))"))
}

test "each name has to be in scope, and to need the same binders" {
  expect not passes("(+ (let h (rate) h) (let a (f x) (let b_a (f (let u_h (rate) x)) 1)))")
  expect not passes("(let a (f x) (let b_a (f (let u_h (rate) x)) (let h (rate) h)))")
  expect passes("(sum [i] x (let h (root i) (sum [j] x (let u_h (root i) j))))")
  expect not passes("(sum [i] x (let h (root i) (sum [j] x (let u_h (root j) j))))")

  first = "(let a (sum [i] x (sum [j] x (f i y j)))"
  expect passes("{first} (let b_a (sum [j] x (sum [i] x (f j y i))) 1))")
  expect not passes("{first} (let b_a (sum [i] x (sum [j] x (f y i j))) 1))")
  expect not passes("{first} (let b_a (sum [i] x (sum [j] x (f j y i))) 1))")
}

test "a name holds the body of its value, but a copy's own lets have to run" {
  expect passes("(let a (let w (rate) (heavy x)) (let b_a (heavy x) 1))")
  expect not passes("(let a (heavy x) (let b_a (let w (rate) (heavy x)) 1))")
  expect not passes("(let a (let w (tick) (heavy x)) (let b_a (heavy x) 1))")
  expect not passes("(let a (tick) (let b_a (tick) 1))")
}

test "any steps that pass leave the value, the failure and the effects the same" (seed: u16) {
  var rng = random.new(seed), passed = 0, refused = 0
  for expr in reports(seed) {
    input = read_expr(expr, describe)
    tree = input.tree
    lets = tree.finishing_order().filter(at => tree.nodes[at].label is :let(_))
    var steps = Steps()
    for at in tree.finishing_order() {
      if tree.nodes[at].label is :variable(_) { continue }
      around = lets.filter(top => top < at < tree.nodes[top].end)
      chosen = rng.choice(if rng.chance(0.9) { around } else { lets }) else continue
      steps[at] = tree.nodes[chosen].label.first_binder()
      if are_sound(tree, steps) {
        passed += 1
      } else {
        refused += 1
        steps.swap_remove(at)
      }
    }

    reused = write_expr(with_steps(tree, steps), input.ops, "t")
    for world in 0..4 {
      expect run(reused, world).outcome == run(expr, world).outcome
    }
  }

  expect passed > 0 and refused > 20
}
