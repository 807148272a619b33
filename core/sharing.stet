// Names repeats, by searching until every name earns its keep.
//
// What a name saves isn't known until all the names are in, and nor is which repeats share a way.
// So at first a repeat only has to pay for its own name, and passes earlier work on credit. The
// result is reviewed, and if some name doesn't earn its keep, the search starts again with hints
// from that.
import ../subexpr { Options }
import ./checking { costs_more, naming_flaw }
import ./matching { pair_up }
import ./reviewing { Hint, review }
import ./searching { Kind, Plan, search_for }
import ./topping_up { top_up }
import ./tree { Tree }
import ./troubles { troubled_copies }

pub fn share(tree: Tree, options: Options) -> Tree {
  claim naming_flaw(tree, result) is none
  claim not costs_more(tree, result, options.name_cost)

  named = settle(tree, options)
  if naming_flaw(tree, named) is some(flaw) { panic("a naming failed its check: {flaw}") }
  if costs_more(tree, named, options.name_cost) { panic("a naming costs more than it saves") }
  named
}

// Nearly every expression settles within three tries. But each name that goes can be the undoing of
// another, so the later tries are ever more cautious, to keep the time close to linear.

// Only these tries look for new groups. So one is missed if its repeats' earlier copies were out of
// reach that many times over.
const tries_on_credit = 4

// After these, only a repeat that has paid before may get a name for its own sake.
const tries_that_add = 6

// These two steps lose names that had paid. After the first, each repeat has to pay alone, and
// after the second it gets no name unless top_up adds one. They reach only the names that fail, and
// those that are tied to one by being inside a repeat or sharing a way.
const tries_in_groups = 8
const tries_before_giving_up = 12

// If the last try failed too, only top_up would add names. No input that we know needs more
// than 13.
const max_tries = 16

// Searches until it has a naming in which every name earns its keep, as one with no names does.
pub fn settle(tree: Tree, options: Options, plan: Plan = Plan {}) -> Tree {
  var hints = List<Hint>()
  for count in 1..=max_tries {
    named = share_both_kinds(tree, options, hints, plan)
    hints = hints_after(count, tree, named, options, hints)
      else return top_up(tree, named, options, plan, hints)
  }

  top_up(tree, tree, options, plan, hints)
}

// Returns the hints for another try, or none if this one's result will do.
fn hints_after(
  count: Int,
  tree: Tree,
  named: Tree,
  options: Options,
  earlier: [Hint],
) -> List<Hint>? {
  is_picky = count < tries_on_credit
  var hints = try review(tree, named, options.name_cost, earlier, is_picky, options.reuses_names)
  troubled = if count >= tries_in_groups {
    troubled_copies(tree, named, options, earlier)
  } else {
    Set()
  }

  if count >= tries_before_giving_up { return giving_up_on(troubled, copy earlier) }

  for at in 0..hints.size {
    edit hint = hints[at]
    has_paid = hint.role is :pays(_)
    if count >= tries_on_credit { hint.record.credit = at }
    if count >= tries_that_add and not has_paid { hint.record.is_banned = true }
    if has_paid and troubled.has(at) { hint.role = :nothing }  // It has to pay alone.
  }

  hints
}

// The other nodes keep their hints, so that they get the same names again.
fn giving_up_on(nodes: Set<Int>, take hints: List<Hint>) -> List<Hint> {
  for at in nodes {
    hints[at].role = :nothing
    hints[at].record.is_banned = true
  }

  hints
}

// Work that can fail goes first, since it drags other work along as it moves. Harmless work is then
// placed among lets that stay where they are.
fn share_both_kinds(tree: Tree, options: Options, hints: [Hint], plan: Plan = Plan {}) -> Tree {
  halfway = share_one_kind(tree, :fallible, options, hints, plan)
  share_one_kind(halfway, :harmless, options, carried_over(hints, tree, halfway), plan)
}

fn share_one_kind(
  tree: Tree,
  kind: Kind,
  options: Options,
  hints: [Hint] = [],
  plan: Plan = Plan {},
) -> Tree {
  var found = search_for(tree, kind, options, hints, plan)
  take found.named
}

// Gives each node of `named` the hint for its first copy in `tree`. A new let or variable has no
// copy there, but is never weighed, so any hint will do for it.
fn carried_over(hints: [Hint], tree: Tree, named: Tree) -> List<Hint> {
  filler = hints.first() else return []
  pairing = pair_up(named, tree) catch _ { panic("a naming matches its tree") }
  pairing.first_copies.map(first => if first is some(at) { hints[at] } else { filler })
}
