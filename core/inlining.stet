// Decides which lets are needless.
import ./checking { inlining_flaw }
import ./rewriting { Changes, Replacement, rewrite }
import ./tree { Binder, Tree }
import ./trivial { trivial_changes }

// Harmless values go first, since moving or dropping one changes where and how often the other
// names are used. Dropping one can also leave a value trivial, which no later pass can do.
pub fn inline_lets(tree: Tree) -> Tree {
  claim inlining_flaw(tree, result) is none

  var inlined = tree
  run_pass(edit inlined, unused_changes)
  run_pass(edit inlined, trivial_changes)
  run_pass(edit inlined, harmless_changes)
  run_pass(edit inlined, ordered_changes)
  if inlining_flaw(tree, inlined) is some(flaw) { panic("an inlining failed its check: {flaw}") }
  inlined
}

fn run_pass(edit tree: Tree, decide: fn(Tree) -> Changes) {
  changes = decide(tree)
  if not changes.replacements.is_empty() { tree = rewrite(tree, changes, copy tree.symbols) }
}

pub type Uses = unused | once(Int) | many

// Counts each binder's uses, leaving out those in harmless values that are unused themselves. Going
// backward reaches a let's body before its value, so such a value can be skipped.
fn count_uses(tree: Tree) -> List<Uses> {
  claim every binder, each in result {
    if each is :once(use) { is_use(tree, use, binder) }
  }

  var uses = List.filled(tree.symbols.names.size, Uses.unused), at = tree.nodes.size - 1
  while at >= 0 {
    node = tree.nodes[at]
    if node.label is :variable(binder) {
      uses[binder] = if uses[binder] is :unused { :once(at) } else { :many }
    }

    is_needless = node.slot == 1
      and tree.nodes[node.parent].label is :let(binder)
      and uses[binder] is :unused
      and tree.nodes[tree.value_of(node.parent)].behavior == :harmless
    at = if is_needless { node.parent } else { at - 1 }
  }

  uses
}

spec fn is_use(tree: Tree, at: Int, binder: Binder) -> Bool {
  tree.nodes.get(at)?.label == :variable(binder)
}

// Whether this change puts a let's body in its place.
spec fn removes_let(tree: Tree, at: Int, change: Replacement) -> Bool {
  tree.nodes.get(at)?.label is some(:let(_))
    and change is :node(body)
    and tree.nodes.get(at + 1)?.end == body
}

// Whether this change puts a let's value in the place of that let's own variable.
spec fn inlines_value(tree: Tree, at: Int, change: Replacement) -> Bool {
  change is :node(value)
    and tree.nodes.get(value - 1)?.label is some(:let(binder))
    and is_use(tree, at, binder)
}

spec fn is_harmless_change(tree: Tree, at: Int, change: Replacement) -> Bool {
  :node(other) = change else return false
  if removes_let(tree, at, change) { return tree.nodes.get(at + 1)?.behavior == :harmless }
  inlines_value(tree, at, change)
    and tree.nodes.get(other)?.behavior == :harmless
    and tree.nodes.get(other - 1)?.loop_body == tree.nodes.get(at)?.loop_body
}

// A harmless value can be dropped.
fn unused_changes(tree: Tree) -> Changes {
  claim result.lets.is_empty()
  claim every at, change in result.replacements { is_harmless_change(tree, at, change) }

  uses = count_uses(tree)
  var changes = Changes {}
  for at, node in tree.nodes {
    :let(binder) = node.label else continue
    if uses[binder] is :unused and tree.nodes[tree.value_of(at)].behavior == :harmless {
      remove_let(tree, at, edit changes)
    }
  }

  changes
}

// It can also be moved anywhere that won't run it more often.
fn harmless_changes(tree: Tree) -> Changes {
  claim result.lets.is_empty()
  claim every at, change in result.replacements { is_harmless_change(tree, at, change) }

  uses = count_uses(tree)
  var changes = Changes {}
  for at, node in tree.nodes {
    :let(binder) = node.label else continue
    :once(use) = uses[binder] else continue
    if tree.nodes[tree.value_of(at)].behavior == :harmless
        and tree.nodes[use].loop_body == node.loop_body {
      inline_let(tree, at, use, edit changes)
    }
  }

  changes
}

fn ordered_changes(tree: Tree) -> Changes {
  var changes = Changes {}
  for (at, use) in lets_in_turn(tree, count_uses(tree)) { inline_let(tree, at, use, edit changes) }
  changes
}

// A value that can fail or has effects can only move to a use that's sure to be reached, with
// nothing but harmless work on the way. A subtree's *leading* variables are the ones that it reads
// like that, in order. This works them out from the leaves up, allowing for the lets already
// inlined. It returns each let that can go, with its use.
pub fn lets_in_turn(tree: Tree, uses: [Uses]) -> List<(Int, Int)> {
  var lets = List<(Int, Int)>()
  var finished = List<Deque<Binder>>()  // For the current node's operands, with the first on top.
  for at, node in reverse tree.nodes {
    var leading = Deque<Binder>()
    match node.label {
      :variable(binder) => if uses[binder] == :once(at) { leading.push_back(binder) }
      :let(binder) if tree.nodes[tree.value_of(at)].behavior != :harmless => {
        in_value = next(edit finished)
        var in_body = next(edit finished)
        if uses[binder] is :once(use) and cut_at(edit in_body, binder) {
          lets.push((at, use))
          leading = in_body
        }

        leading = joined(leading, in_value)
      }
      :let(_) | :apply(_, _) => {
        var is_reached = true
        for child in tree.children(at) {
          in_child = next(edit finished)
          if tree.nodes[child].region != node.region { is_reached = false }
          if is_reached { leading = joined(leading, in_child) }
          if tree.nodes[child].behavior != :harmless { is_reached = false }
        }
      }
    }

    finished.push(leading)
  }

  lets
}

fn next(edit finished: List<Deque<Binder>>) -> Deque<Binder> {
  finished.pop() else panic("a tree has every operand")
}

// Keeps only the variables that come before this one, and returns whether it was there.
fn cut_at(edit leading: Deque<Binder>, binder: Binder) -> Bool {
  while leading.pop_back() is some(last) {
    if last == binder { return true }
  }

  false
}

// Moves the shorter into the longer, so that a long chain doesn't take quadratic time.
fn joined(take front: Deque<Binder>, take back: Deque<Binder>) -> Deque<Binder> {
  if front.size < back.size {
    while front.pop_back() is some(binder) { back.push_front(binder) }
    return back
  }

  for binder in back { front.push_back(binder) }
  front
}

fn remove_let(tree: Tree, at: Int, edit changes: Changes) {
  changes.replacements[at] = :node(tree.body_of(at))
}

fn inline_let(tree: Tree, at: Int, use: Int, edit changes: Changes) {
  remove_let(tree, at, edit changes)
  changes.replacements[use] = :node(tree.value_of(at))
}
