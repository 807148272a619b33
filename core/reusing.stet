// Names repeats with the user's own names where it can, and with new ones only after that.
import ../subexpr { Options }
import ./aliases { find_aliases, remove_aliases }
import ./checking { reuse_flaw }
import ./rewriting { Changes, rewrite }
import ./seeing { Lets, see_through, written_costs }
import ./sharing { settle }
import ./tree { Binder, Tree }

pub fn reuse_and_share(tree: Tree, options: Options) -> Tree { settle(tidied(tree), options) }

// Returns a tree with no aliases, in which no work is done in the scope of a name that holds it.
fn tidied(take tree: Tree) -> Tree {
  loop {
    tree = without_aliases(tree)
    tree = with_copies_replaced(tree) else return tree
  }
}

fn without_aliases(take tree: Tree) -> Tree {
  aliases = find_aliases(tree)
  if aliases.is_empty() { tree } else { remove_aliases(tree, aliases, tree.symbols) }
}

// Returns none if no copy is left. Reading lets as they're written finds the largest copies.
// Leaving them out then finds at once what would otherwise take a pass for each alias inside
// another.
fn with_copies_replaced(tree: Tree) -> Tree? {
  first = replace_copies(tree, :as_written) else return replace_copies(tree, :left_out)
  replace_copies(first, :left_out) else first
}

// Puts the user's names in place of the copies of their values, from the outside in.
fn replace_copies(tree: Tree, lets: Lets) -> Tree? {
  claim if result is some(after) { reuse_flaw(tree, after) is none }

  insight = see_through(tree, lets)
  costs = written_costs(tree)
  var holders = Map<Int, Holder>(), changes = Changes {}, at = 0
  while at < tree.nodes.size {
    node = tree.nodes[at]
    parent = tree.nodes[node.parent]
    if node.slot == 1 and parent.label is :let(binder) and tree.symbols.names[binder] is not none {
      holder = Holder { binder, end: parent.end }
      edit outermost = holders.get_or_insert(insight.held[binder], holder)
      if outermost.end <= at { outermost = holder }
    }

    // A let that's left out has the class of its body, but it's the body that's the copy.
    is_work = costs[at] > 0 and (lets == :as_written or node.label is not :let(_))
    if is_work and holders.get(insight.classes[at]) is some(holder) and at < holder.end {
      changes.replacements[at] = :variable(holder.binder)
      at = node.end
    } else {
      at += 1
    }
  }

  if changes.replacements.is_empty() { return none }
  after = rewrite(tree, changes, tree.symbols)
  if reuse_flaw(tree, after) is some(flaw) { panic("reusing names failed its check: {flaw}") }
  after
}

// A let, and where its scope ends.
data Holder { binder: Binder, end: Int }
