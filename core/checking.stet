// Checks a whole rewrite, from nothing but the trees before and after it, and the steps of a
// cascade.
//
// Naming and inlining are each other's reverse, so both come down to comparing a tree that has
// extra lets with the one in which they're written out. Once those match, they can only differ in
// when and how often each piece of work runs. That's safe if all work that isn't harmless first
// runs under the same guards and in the same order, and if what runs again has no effects, since it
// then gives what it gave before.
//
// Where the user's names are reused, a later copy needn't be written as the first one is. It has to
// be the same once names are read as their values.
import ./equating { find_terms_past_lets }
import ./matching { Mismatch, find_origins, pair_up }
import ./retracing { Steps }
import ./tree { Tree }

pub type Flaw =
  | mismatch(Mismatch)
  | dropped
  | changed_guard
  | changed_order
  | shared_effect
  | repeated_work

// Returns why a naming might change the value, the failure or the effects, or none if it can't.
pub fn naming_flaw(before: Tree, after: Tree) -> Flaw? {
  _ = compare(after, before) catch flaw { return flaw }
  none
}

// Returns the same for an inlining, which mustn't run anything more often unless it's trivial.
pub fn inlining_flaw(before: Tree, after: Tree) -> Flaw? {
  compare(before, after).check_repetition() catch flaw { return flaw }
  none
}

// Returns the same for a naming in which any let's name may replace work that means what it does.
// A cascade has to come with its `steps`.
pub fn reuse_flaw(before: Tree, after: Tree, steps: Steps = Steps()) -> Flaw? {
  pairing = pair_up(after, before) catch mismatch { return :mismatch(mismatch) }
  pairing.check_stand_ins(before, steps) catch mismatch { return :mismatch(mismatch) }

  comparison = Comparison {
    named: after,
    plain: before,
    origins: [],
    first_copies: pairing.first_copies,
  }

  comparison.check_guards() catch flaw { return flaw }
  comparison.check_order() catch flaw { return flaw }
  none
}

// Whether each operator that `eased` takes for harmless, and `tree` doesn't, is one that can't fail
// there, since its work has given a value already.
pub fn is_fairly_eased(tree: Tree, eased: Tree) -> Bool {
  is_done = find_terms_past_lets(tree).is_done
  for at, node in tree.nodes {
    is_same = tree.symbols.behavior(node.label) == eased.symbols.behavior(eased.nodes[at].label)
    if not is_same and not is_done[at] { return false }
  }

  true
}

// Whether a naming costs more than what it was made from, counting the price of its new names.
pub fn costs_more(before: Tree, after: Tree, name_cost: u32) -> Bool {
  full_price(after, name_cost) > full_price(before, name_cost)
}

fn full_price(tree: Tree, name_cost: u32) -> Int {
  new_count =
    tree.nodes.count(node => node.label is :let(binder) and tree.symbols.names[binder] is none)
  tree.nodes.sum(node => tree.symbols.cost(node.label)) + new_count * name_cost
}

// Whether some let has a bare variable for its value.
pub fn leaves_alias(after: Tree) -> Bool {
  after.nodes.any(node => {
    node.label is :variable(_) and node.slot == 0 and after.nodes[node.parent].label is :let(_)
  })
}

type Comparison {
  named: read Tree,
  plain: read Tree,
  origins: List<Int>,        // For each plain node, the named one that it's a copy of, if all are.
  first_copies: List<Int?>,  // For each named node, its first copy among the plain ones.
}

fn compare(named: Tree, plain: Tree) -> Comparison fails Flaw {
  origins = find_origins(named, plain) catch mismatch { fail Flaw.mismatch(mismatch) }
  var first_copies = List<Int?>.filled(named.nodes.size, none)
  for at, origin in reverse origins { first_copies[origin] = at }

  comparison = Comparison { named, plain, origins, first_copies }
  comparison.check_guards()
  comparison.check_order()
  comparison.check_later_copies()
  comparison
}

// A harmless operator is checked too if it holds other work, since it may be that work's guard.
fn Comparison.check_guards(self) fails Flaw {
  for at, node in @named.nodes {
    if node.label is not :apply(_, _) or node.behavior == :harmless { continue }
    region = @plain.nodes[@first_copy(at)].region
    if not @is_same_operand(node.region, region) { fail :changed_guard }
  }
}

fn Comparison.check_order(self) fails Flaw {
  var turns = List<Int>()
  for at, node in reverse @named.nodes {
    if @named.symbols.behavior(node.label) != :harmless { turns.push(at) }
  }

  // Of two nodes that end together, the inner one finishes first.
  turns.sort_by_int(at => @named.nodes[at].end)
  for i in 1..turns.size {
    if not finishes_before(@plain, @first_copy(turns[i - 1]), @first_copy(turns[i])) {
      fail :changed_order
    }
  }
}

fn finishes_before(tree: Tree, a: Int, b: Int) -> Bool {
  (tree.nodes[a].end, -a) < (tree.nodes[b].end, -b)
}

fn Comparison.check_later_copies(self) fails Flaw {
  for at, node in @plain.nodes {
    if node.behavior == :has_effects and not @is_first_copy(at) { fail :shared_effect }
  }
}

fn Comparison.check_repetition(self) fails Flaw {
  for at, node in @plain.nodes {
    is_in_same_loop = @is_same_operand(@named.nodes[@origins[at]].loop_body, node.loop_body)
    if @is_first_copy(at) and is_in_same_loop { continue }
    if not is_trivial(@plain, at) { fail :repeated_work }
  }
}

// This judges a value as it stands in the result. Every part of a trivial value is trivial too.
fn is_trivial(tree: Tree, at: Int) -> Bool {
  nodes = tree.nodes[at..tree.nodes[at].end]
  nodes.size <= 3 and tree.nodes[at].behavior == :harmless and nodes.all(node => {
    tree.symbols.cost(node.label) == 0 and tree.symbols.name_count(node.label) == 0
  })
}

fn Comparison.first_copy(self, at: Int) -> Int fails Flaw { @first_copies[at] else fail :dropped }

fn Comparison.is_first_copy(self, at: Int) -> Bool { @first_copies[@origins[at]] == at }

// Whether a named node and a plain one are the same operand of the same operator, or both the root.
fn Comparison.is_same_operand(self, in_named: Int, in_plain: Int) -> Bool {
  if in_named == 0 or in_plain == 0 { return in_named == in_plain }
  (a, b) = (@named.nodes[in_named], @plain.nodes[in_plain])
  @first_copies[a.parent] == b.parent and a.slot == b.slot
}
