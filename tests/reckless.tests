// Tries the run-time check against the interpreter, on rewrites that are made with no regard for
// safety. Whatever the check lets through has to behave as the original did.
import random
import ../core/checking { inlining_flaw, naming_flaw, reuse_flaw }
import ../core/inlining { inline_lets }
import ../core/reading { read_expr }
import ../core/rewriting { Changes, NewLet, rewrite }
import ../core/tree { Tree }
import ../core/writing { write_expr }
import ./language { describe }
import ./running { run }
import ./samples { flattened, reports, samples, small_values, with_needless_names }

// Binds any node at any point above it, and replaces some nodes that look like it.
fn name_recklessly(tree: Tree, edit rng: random.Rng) -> Tree {
  if tree.nodes.size == 1 { return tree }
  value = rng.between(1, tree.nodes.size - 1)
  var place = tree.nodes[value].parent
  while rng.chance(0.5) { place = tree.nodes[place].parent }

  var symbols = tree.symbols, changes = Changes {}
  binder = symbols.declare("x")
  changes.lets[place] = [NewLet { binder, value }]
  for at in 1..tree.nodes.size {
    if at == value or (looks_alike(tree, at, value) and rng.chance(0.3)) {
      changes.replacements[at] = :variable(binder)
    }
  }

  rewrite(tree, changes, symbols)
}

fn looks_alike(tree: Tree, a: Int, b: Int) -> Bool {
  tree.nodes[a].end - a == tree.nodes[b].end - b
    and tree.nodes[a].behavior == tree.nodes[b].behavior
}

fn find_lets(tree: Tree) -> List<Int> {
  List.filled_by(tree.nodes.size, at => at).filter(at => tree.nodes[at].label is :let(_))
}

// Removes any let, and puts its value at all of its uses.
fn inline_recklessly(tree: Tree, chosen: Int) -> Tree {
  binder = tree.nodes[chosen].label.first_binder()

  var changes = Changes {}
  changes.replacements[chosen] = :node(tree.nodes[chosen + 1].end)
  for at, node in tree.nodes {
    if node.label == :variable(binder) { changes.replacements[at] = :node(chosen + 1) }
  }

  rewrite(tree, changes, tree.symbols)
}

test "a naming that passes the check behaves the same" (seed: u16) {
  var rng = random.new(seed), passed = 0, refused = 0
  for expr in samples(seed) {
    input = read_expr(expr, describe)
    var tree = input.tree
    for _ in 0..15 {
      candidate = name_recklessly(tree, edit rng)
      if naming_flaw(input.tree, candidate) is not none {
        refused += 1
        continue
      }

      passed += 1
      tree = candidate
    }

    named = write_expr(tree, input.ops, "t")
    for world in 0..6 { expect run(named, world).outcome == run(expr, world).outcome }
  }

  expect passed > 20 and refused > 20
}

// Puts a let's name in place of any node in that let's body, or now and then outside it.
fn reuse_recklessly(tree: Tree, edit rng: random.Rng) -> Tree {
  chosen = rng.choice(find_lets(tree)) else return tree
  (body, end) = (tree.nodes[chosen + 1].end, tree.nodes[chosen].end)
  at = if rng.chance(0.2) { rng.below(tree.nodes.size) } else { rng.between(body, end - 1) }

  var changes = Changes {}
  changes.replacements[at] = :variable(tree.nodes[chosen].label.first_binder())
  rewrite(tree, changes, tree.symbols)
}

test "a reuse of names that passes the check behaves the same" (seed: u16) {
  var rng = random.new(seed), passed = 0, refused = 0
  for expr in reports(seed) {
    input = read_expr(expr, describe)
    var tree = input.tree
    for step in 0..20 {
      candidate = if step % 4 == 0 {
        name_recklessly(tree, edit rng)
      } else {
        reuse_recklessly(tree, edit rng)
      }

      if reuse_flaw(tree, candidate) is not none {
        refused += 1
        continue
      }

      passed += Int(candidate.nodes.size < tree.nodes.size)
      tree = candidate
    }

    reused = write_expr(tree, input.ops, "t")
    for world in 0..4 {
      expect run(reused, world).outcome == run(expr, world).outcome
    }
  }

  expect passed > 0 and refused > 20
}

test "an inlining that passes the check behaves the same, and does no more work" (seed: u16) {
  var rng = random.new(seed), passed = 0, refused = 0
  for expr in samples(seed).map(each => with_needless_names(each, edit rng)) + small_values(seed) {
    input = read_expr(expr, describe)
    var tree = input.tree
    for _ in 0..15 {
      candidate = inline_recklessly(tree, rng.choice(find_lets(tree)) else break)
      if inlining_flaw(input.tree, candidate) is not none {
        refused += 1
        continue
      }

      passed += 1
      tree = candidate
    }

    inlined = write_expr(tree, input.ops, "t")
    for world in 0..6 {
      (before, after) = (run(expr, world), run(inlined, world))
      expect after.outcome == before.outcome and (before.had_failure or after.work <= before.work)
    }
  }

  expect passed > 20 and refused > 20
}

test "inline_names leaves no let that could go and pass the check" (seed: u16) {
  var rng = random.new(seed)
  for plain in samples(seed) {
    for expr in [with_needless_names(plain, edit rng), flattened(plain, 0.05, edit rng)] {
      tree = inline_lets(read_expr(expr, describe).tree)
      for at in find_lets(tree) {
        expect inlining_flaw(tree, inline_recklessly(tree, at)) is not none
      }
    }
  }
}
