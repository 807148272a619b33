// Decides which lets are needless.
import ./rewriting { Changes, rewrite }
import ./tree { Binder, Tree }

pub fn inline_lets(tree: Tree) -> Tree { rewrite(tree, harmless_changes(tree), tree.symbols) }

type Uses = unused | once(Int) | many

// Counts each binder's uses, leaving out those in harmless values that are unused themselves. Going
// backward reaches a let's body before its value, so such a value can be skipped.
fn count_uses(tree: Tree) -> List<Uses> {
  var uses = List.filled(tree.symbols.names.size, Uses.unused), at = tree.nodes.size - 1
  while at >= 0 {
    node = tree.nodes[at]
    if node.label is :variable(binder) {
      uses[binder] = if uses[binder] is :unused { :once(at) } else { :many }
    }

    is_needless = node.slot == 1
      and tree.nodes[node.parent].label is :let(binder)
      and uses[binder] is :unused
      and tree.nodes[node.parent + 1].behavior == :harmless
    at = if is_needless { node.parent } else { at - 1 }
  }

  uses
}

// A harmless value can be dropped, or moved anywhere that won't run it more often.
fn harmless_changes(tree: Tree) -> Changes {
  uses = count_uses(tree)
  var changes = Changes {}
  for at, node in tree.nodes {
    :let(binder) = node.label else continue
    if tree.nodes[at + 1].behavior != :harmless { continue }
    match uses[binder] {
      :unused => remove_let(tree, at, edit changes)
      :once(use) if tree.nodes[use].loop_body == node.loop_body =>
        inline_let(tree, at, use, edit changes)
      :once(_) | :many => {}
    }
  }

  changes
}

fn remove_let(tree: Tree, at: Int, edit changes: Changes) {
  body = tree.nodes[at + 1].end
  changes.replacements[at] = :node(body)
}

fn inline_let(tree: Tree, at: Int, use: Int, edit changes: Changes) {
  remove_let(tree, at, edit changes)
  changes.replacements[use] = :node(at + 1)
}
