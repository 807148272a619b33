// Names repeats with the user's own names where it can, and with new ones only after that.
//
// A let that moves has a wider scope, and leaves the work around it written differently. That can
// bring more repeats to light, and change what a new name saves. So this goes in rounds, and the
// new names that it keeps are those of a search in which no let moved.
import ../subexpr { Options }
import ./budget { affordable_tries }
import ./checking { costs_more, leaves_alias }
import ./moving { Movable }
import ./replacing { with_copies_replaced }
import ./searching { Plan }
import ./sharing { settle }
import ./stranding { stranded_lets }
import ./tidying { Tidier }
import ./tree { Binder, Tree }

// A round follows a chain of lets for one link at least. A small tree can afford more than this.
const min_rounds = 6

// Once those are used up, there are this many more to choose the new names.
const closing_rounds = 4

// What's carried from one round to the next, besides the tree.
type Course { options: read Options, rounds: Int, tidier: Tidier }

// Tests may give a lower `limit` on the rounds, to try with a small tree what a large one gets.
pub fn reuse_and_share(tree: Tree, options: Options, limit: Int? = none) -> Tree {
  claim not costs_more(tree, result, options.name_cost)
  claim not leaves_alias(result)

  rounds = limit else max(min_rounds, affordable_tries(tree))
  var course = Course { options, rounds, tidier: Tidier(tree, options.name_cost, rounds) }
  plain = course.tidier.tidied(tree)
  var named = (copy course).in_rounds(plain, may_keep_names: true)

  // A name that has made way for a let can't always be taken back. Very rarely a later round leaves
  // it with no purpose, or spends the savings that paid for it. Then this starts again, with no new
  // name making way for a let. That may not help if costs are near the largest, so having no new
  // names is weighed too.
  is_dearer = total_cost(named, options) > total_cost(plain, options)
  if is_dearer or not stranded_lets(named).is_empty() {
    named = cheaper(course.in_rounds(plain, may_keep_names: false), plain, options)
  }

  if costs_more(tree, named, options.name_cost) { panic("a naming costs more than it saves") }
  if leaves_alias(named) { panic("a naming leaves an alias") }
  named
}

fn Course.in_rounds(take self, take tree: Tree, may_keep_names: Bool) -> Tree {
  options = @options
  for_moves = if may_keep_names {
    options
  } else {
    Options { ..options, name_cost: u32.max_value() }
  }

  var spare: Tree? = none
  for round in 1..@rounds + 1 + closing_rounds {
    all = Movable { end: tree.symbols.names.size }
    if round <= @rounds and has_let(tree) {
      moved = settle(tree, for_moves, Plan { movable: all, goal: :moves })
      if has_alias(moved) {
        tree = @tidier.tidied(moved)
        continue
      }
    }

    // After those rounds, lets get one more chance to move, along with the new names.
    may_move = may_keep_names and round <= @rounds + 1
    named = settle(tree, options, Plan { movable: if may_move { all } else { none_movable(tree) } })
    has_moved = has_alias(named)
    has_changed = has_moved or named.symbols.names.size > all.end
    tree = @tidier.unaliased(named)
    is_valid = not has_changed or not has_harmless_way(tree, all.end)

    // The search has weighed its own names, but not those that were kept to make way. And even a
    // new let can make some work just like what one of the user's names holds.
    if @tidier.trimmed(tree) is some(trimmed) {
      tree = trimmed
    } else if is_valid and has_changed and with_copies_replaced(tree) is some(replaced) {
      if not has_moved { tree = replaced }
    } else if is_valid {
      best = cheaper(tree, spare, options)
      if not has_moved { return best }
      spare = best
    }

    if round > @rounds { @tidier.hurry() }
    tree = @tidier.tidied(tree)
  }

  named = settle(tree, options, Plan { movable: none_movable(tree) })
  cheaper(@tidier.finished(named), spare, options)
}

fn none_movable(tree: Tree) -> Movable {
  Movable { first: tree.symbols.names.size, end: tree.symbols.names.size }
}

// The names that made way for a let are free in later rounds, so a repeat that paid for them could
// spend the same savings again. The result of the round in which it paid is kept, in case it does.
fn cheaper(take tree: Tree, take earlier: Tree?, options: Options) -> Tree {
  other = earlier else return tree
  if total_cost(other, options) < total_cost(tree, options) { other } else { tree }
}

// Returns what a tree costs as it's written, along with its new names.
fn total_cost(tree: Tree, options: Options) -> Int {
  tree.nodes.sum(node => match node.label {
    :let(binder) if tree.symbols.is_new(binder) => Int(options.name_cost)
    label => tree.symbols.cost(label)
  })
}

fn has_let(tree: Tree) -> Bool { tree.nodes.any(node => node.label is :let(_)) }

fn has_alias(tree: Tree) -> Bool {
  tree.nodes.any(node => {
    node.slot == 0 and node.label is :variable(_) and tree.nodes[node.parent].label is :let(_)
  })
}

// Whether a name that was kept from an earlier round, to make way, now has nothing that could fail.
fn has_harmless_way(tree: Tree, first_new: Binder) -> Bool {
  for at, node in tree.nodes {
    binder = tree.holder(at) else continue
    is_kept = binder < first_new and tree.symbols.is_new(binder)
    if is_kept and node.behavior == :harmless { return true }
  }

  false
}
