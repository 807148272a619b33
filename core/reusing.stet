// Names repeats with the user's own names where it can, and with new ones only after that.
//
// A let that moves has a wider scope, and leaves the work around it written differently. That can
// bring more repeats to light, and change what a new name saves. So this goes in rounds, and tidies
// the tree after each. A round moves the user's lets if any can move, and otherwise chooses the new
// names. The naming is settled by a round that chooses those and disturbs nothing else.
import ../subexpr { Options }
import ./budget { affordable_tries }
import ./checking { costs_more, leaves_alias }
import ./moving { Movable }
import ./replacing { with_copies_replaced }
import ./searching { Plan }
import ./sharing { settle }
import ./stranding { stranded_lets }
import ./tidying { Tidier }
import ./tree { Symbols, Tree }

// A round follows a chain of lets for one link at least. A small tree can afford more than this.
const min_rounds = 6

// Once those are used up, there are this many more to choose the new names.
const closing_rounds = 4

// What's carried from one round to the next, besides the tree.
type Course {
  options: read Options,
  rounds: Int,
  tidier: Tidier,
  // Whether the user's lets and the new names may make way for each other.
  mixes_names: Bool = true,
}

// What a round that chooses the new names ends with.
type Ending =
  | settled(Tree)
  // It would do as the answer. But a let has moved, so another round may find more.
  | usable(Tree)
  // It has lost a name, or it has a name or a copy that has to go.
  | unfinished(Tree)

// Tests may give a lower `limit` on the rounds, to try with a small tree what a large one gets.
pub fn reuse_and_share(tree: Tree, options: Options, limit: Int? = none) -> Tree {
  claim not costs_more(tree, result, options.name_cost)
  claim not leaves_alias(result)

  rounds = limit else max(min_rounds, affordable_tries(tree))
  tidier = Tidier(tree, options.name_cost, spare_passes: rounds)
  var course = Course { options, rounds, tidier }
  plain = course.tidier.tidied(tree)
  var named = (copy course).in_rounds(plain)

  // A name that has made way for a let can't always be taken back. Very rarely a later round leaves
  // it with no purpose, or spends the savings that paid for it. Then this starts again, with no new
  // name making way for a let. That may not help if costs are near the largest, so having no new
  // names is weighed too.
  is_dearer = total_cost(named, options) > total_cost(plain, options)
  if is_dearer or not stranded_lets(named).is_empty() {
    course.mixes_names = false
    named = cheaper(course.in_rounds(plain), plain, options)
  }

  if costs_more(tree, named, options.name_cost) { panic("a naming costs more than it saves") }
  if leaves_alias(named) { panic("a naming leaves an alias") }
  named
}

fn Course.in_rounds(take self, take tree: Tree) -> Tree {
  // The names that made way for a let are free in later rounds, so a repeat that paid for them
  // could spend the same savings again. The cheapest usable result is kept, in case it does.
  var fallback: Tree? = none
  for round in 1..=@rounds + closing_rounds {
    if round <= @rounds and @with_lets_moved(tree) is some(moved) {
      tree = @tidier.tidied(moved)
      continue
    }

    // In the first closing round, lets get one more chance to move, along with the new names.
    match @choose_names(tree, moves_lets: @mixes_names and round <= @rounds + 1) {
      :settled(named) => return cheaper(named, fallback, @options)
      :usable(named) => {
        fallback = cheaper(named, fallback, @options)
        tree = named
      }
      :unfinished(named) => tree = named
    }

    if round > @rounds { @tidier.hurry() }
    tree = @tidier.tidied(tree)
  }

  named = settle(tree, @options, Plan { movable: no_lets(tree) })
  cheaper(@tidier.finished(named), fallback, @options)
}

// Returns none if no let has anything to gain by moving.
fn Course.with_lets_moved(self, tree: Tree) -> Tree? {
  if not tree.nodes.any(node => node.label is :let(_)) { return none }
  options = if @mixes_names { @options } else { pricing_out_new_names(@options) }
  moved = settle(tree, options, Plan { movable: all_lets(tree), goal: :moves })
  if has_moved_let(moved) { moved } else { none }
}

// A search for moves adds a new name only to make way for a let, and only if the let's savings pay
// for it. A move itself is free. So the highest price leaves just the moves that need no new name,
// unless the work costs as much.
fn pricing_out_new_names(options: Options) -> Options {
  Options { ..options, name_cost: u32.max_value() }
}

fn Course.choose_names(edit self, tree: Tree, moves_lets: Bool) -> Ending {
  movable = if moves_lets { all_lets(tree) } else { no_lets(tree) }
  found = settle(tree, @options, Plan { movable })
  has_moved = has_moved_let(found)
  has_changed = has_moved or found.symbols.names.size > tree.symbols.names.size
  named = @tidier.unaliased(found)

  // The search has weighed its own names, but not those that were kept to make way.
  if @tidier.trimmed(named) is some(trimmed) { return :unfinished(trimmed) }
  if not has_changed { return :settled(named) }
  if has_harmless_way(named, tree.symbols) { return :unfinished(named) }

  // Even a new let can make some work just like what one of the user's names holds. If no let has
  // moved, that copy has to go now, since tidying would take the new let out before it looked.
  if with_copies_replaced(named) is some(replaced) {
    return :unfinished(if has_moved { named } else { replaced })
  }

  if has_moved { :usable(named) } else { :settled(named) }
}

fn all_lets(tree: Tree) -> Movable { Movable { end: tree.symbols.names.size } }

fn no_lets(tree: Tree) -> Movable {
  Movable { first: tree.symbols.names.size, end: tree.symbols.names.size }
}

// A search moves a let by giving its value a new name, which leaves the let behind as an alias. A
// tidied tree has no aliases, so one in a search's result shows that a let has moved.
fn has_moved_let(found: Tree) -> Bool {
  found.nodes.any(node => {
    node.slot == 0 and node.label is :variable(_) and found.nodes[node.parent].label is :let(_)
  })
}

// Whether a name that was kept from an earlier round, to make way, now has nothing that could fail.
fn has_harmless_way(tree: Tree, earlier: Symbols) -> Bool {
  for at, node in tree.nodes {
    binder = tree.holder(at) else continue
    is_kept = tree.symbols.is_new(binder) and not earlier.predates(binder)
    if is_kept and node.behavior == :harmless { return true }
  }

  false
}

// Returns the first tree if they cost the same.
fn cheaper(take tree: Tree, take rival: Tree?, options: Options) -> Tree {
  other = rival else return tree
  if total_cost(other, options) < total_cost(tree, options) { other } else { tree }
}

// Returns what a tree costs as it's written, along with its new names.
fn total_cost(tree: Tree, options: Options) -> Int {
  tree.nodes.sum(node => match node.label {
    :let(binder) if tree.symbols.is_new(binder) => Int(options.name_cost)
    label => tree.symbols.cost(label)
  })
}
