// Looks for a repeat that should have been named and wasn't. This relies on the tree, find_meanings
// and find_origins, which have tests of their own.
import ../subexpr { Behavior }
import ../tests/language { describe, parse, show }
import ../tests/samples { samples }
import ../tests/trees { read_pair }
import ./classes_as_written { Meanings, find_meanings }
import ./matching { find_origins }
import ./names { measure }
import ./reading { read_expr }
import ./reviewing { Record }
import ./writing { write_expr }

// Returns the first copy of some work that's still done twice or more, though sharing what's left
// of it would pay for all the names that it could have needed. If the search had to try again, it
// may miss one that saves less than twice what its names cost. One that has a rival is left to
// tests/rich_repeats.tests, which excuses it only if naming it would leave a name unpaid.
fn missed_repeat(
  before: Tree,
  after: Tree,
  behavior: Behavior,
  options: Options,
  was_retried: Bool = false,
) -> Int? {
  origins = find_origins(after, before)
  meanings = find_meanings(before)
  left = List.filled_by(origins.size, at => at).filter(at => origins.find(origins[at]) == at)
  for first in left {
    if before.nodes[first].behavior != behavior { continue }
    copies = left.filter(at => at >= first and meanings.classes[at] == meanings.classes[first])
    if copies.size > 1 and was_retried and has_rival(before, meanings.classes, first) { continue }
    cost = written_cost(after, origins[first])
    var place = first
    while place > 0 and copies.size > 1 {
      place = before.nodes[place].parent
      name_count = names_needed(before, meanings.homes, first, place, options) else continue
      saving = (copies.count(at => at < before.nodes[place].end) - 1) * cost
      price = name_count * options.name_cost
      if saving > 0 and saving >= if was_retried { 2 * price } else { price } { return first }
    }
  }

  none
}

// Whether a repeat is inside another, or holds another, where the inner one has further copies. A
// name for one of those takes away from what the other's name saves.
fn has_rival(tree: Tree, classes: [Int], first: Int) -> Bool {
  for outer, node in tree.nodes {
    count = classes.count(class => class == classes[outer])
    if count == 1 { continue }
    for inner in outer + 1..node.end {
      if classes[outer] != classes[first] and classes[inner] != classes[first] { continue }
      is_work = written_cost(tree, inner) > 0 or tree.nodes[inner].behavior != :harmless
      if is_work and classes.count(class => class == classes[inner]) > count { return true }
    }
  }

  false
}

fn written_cost(tree: Tree, top: Int) -> Int {
  tree.nodes[top..tree.nodes[top].end].sum(node => tree.symbols.cost(node.label))
}

// Returns how many names it takes to bind a node at a place above it, or none if that's unsafe. The
// search may count the earlier work that it passes as the next power of two.
fn names_needed(tree: Tree, homes: [Int], first: Int, place: Int, options: Options) -> Int? {
  node = tree.nodes[first]
  if node.behavior == :has_effects or homes[first] > place { return none }
  if node.behavior == :harmless and options.lifts_from_conditions { return 1 }
  if node.region > place { return none }
  if node.behavior == :harmless { return 1 }

  var passed = 0
  for at in place + 1..first {
    earlier = tree.nodes[at]
    is_earlier_operand = earlier.end <= first < tree.nodes[earlier.parent].end
    if not is_earlier_operand or earlier.behavior == :harmless { continue }
    if homes[at] > place { return none }
    passed += 1
  }

  var allowance = min(passed, 1)
  while allowance < passed { allowance *= 2 }
  1 + allowance
}

fn last_hints(tree: Tree, options: Options) -> List<Hint> {
  var hints = List<Hint>()
  for count in 1..max_tries {
    named = share_both_kinds(tree, options, hints)
    hints = hints_after(count, tree, named, options, hints) else break
  }

  hints
}

test "no repeat is left that would pay for its names" (seed: u16, lifts: Bool) {
  for expr in samples(seed) {
    tree = read_expr(expr, describe).tree
    for name_cost in [0, Options {}.name_cost, 2, 10] {
      options = Options { name_cost, lifts_from_conditions: lifts }
      (named, hints) = (share(tree, options), last_hints(tree, options))
      was_retried = hints.any(hint => hint.record.has_failed)
      expect missed_repeat(tree, named, :can_fail, options, was_retried) is none

      // Which copy of harmless work comes first is settled once the other work has moved.
      before = if lifts { tree } else { share_one_kind(tree, :fallible, options, hints) }
      expect missed_repeat(before, named, :harmless, options, was_retried) is none
    }
  }
}

test "a missed repeat would be noticed" {
  (before, after) =
    read_pair("(list (+ a b) (+ a b) (+ a b))", "(let t (+ a b) (list t t (+ a b)))")
  expect missed_repeat(before, after, :harmless, Options {}) == 1
  expect missed_repeat(before, after, :harmless, Options { name_cost: 2 }) is none

  (tree, _) = read_pair("(list (/ c d) (rate) (rate))", "x")
  expect missed_repeat(tree, tree, :can_fail, Options {}) == 4
  expect missed_repeat(tree, tree, :can_fail, Options { name_cost: 2 }) is none
}

// The last let of a run is left out, since it's the repeat that the others make way for. So are
// effects, since two that look alike aren't the same work.
test "no work gets two names side by side" (seed: u16) {
  for expr in samples(seed) {
    for name_cost in [u32(0), 1, 3] {
      tree = share_one_kind(read_expr(expr, describe).tree, :fallible, Options { name_cost })
      classes = find_meanings(tree).classes
      var bound_around = List.filled(tree.nodes.size, List<Int>())
      for at in 0..tree.nodes.size {
        if not is_new_let(tree, at) { continue }
        body = tree.nodes[at + 1].end
        if is_new_let(tree, body) and tree.nodes[at + 1].behavior != :has_effects {
          expect not bound_around[at].has(classes[at + 1])
        }

        bound_around[body] = bound_around[at] + [classes[at + 1]]
      }
    }
  }
}

fn is_new_let(tree: Tree, at: Int) -> Bool {
  tree.nodes[at].label is :let(binder) and tree.symbols.names[binder] is none
}

// Makes one try, in which each repeat has to pay for its way alone.
fn named_without_credit(text: Str) -> Text {
  input = read_expr(parse(text), describe)
  written = measure(input.tree, [])
  hints = List.filled_by(written.size, at => {
    Hint { written: written[at], is_hidden: false, record: Record { credit: at } }
  })

  show(write_expr(share_both_kinds(input.tree, Options {}, hints), input.ops, "t"))
}

const three_risks = "(/ 1 d) (/ 2 d) (/ 3 d)"
const three_lets = "(let t1 (/ 1 d) (let t2 (/ 2 d) (let t3 (/ 3 d)"

test "a copy that's moved aside keeps its own name if it holds another name's first use" {
  part = "(narrow (/ a b))"
  expect named_without_credit("(list {three_risks} {part} (list {part} (/ a b) (root x)) (root x))")
    == "{three_lets} (let t4 {part} (let t5 (/ a b) (let t6 (narrow t5) (let t7 (root x) "
      + "(list t1 t2 t3 t4 (list t6 t5 t7) t7))))))))"
}

test "so does a repeat that other work has made way for" {
  moved = "(list {three_risks} (/ a b) (/ c d) (root x) (root x) (root y))"
  expect named_without_credit("(list {moved} (root y) (rate) (/ a b) (/ a b) (/ a b))")
    == "{three_lets} (let t4 (/ a b) (let t5 (/ c d) (let t6 (root x) (let t7 (root y) "
      + "(let t8 (rate) (let t9 (/ a b) "
      + "(list (list t1 t2 t3 t4 t5 t6 t6 t7) t7 t8 t9 t9 t9))))))))))"
}

// Whether the repeats that could be bound at this place, up to some point, would together save
// twice what their names and their way cost.
fn has_rich_group(tree: Tree, meanings: Meanings, place: Int, name_cost: Int) -> Bool {
  inside = List.filled_by(tree.nodes[place].end - place - 1, i => place + 1 + i)
  var named = Set<Int>(), saved = 0, name_count = 0
  for first in inside {
    node = tree.nodes[first]
    if node.behavior != :can_fail or max(node.region, meanings.homes[first]) > place { continue }
    left = inside.filter(at => at >= first and not named.has(at))
    copies = left.filter(at => meanings.classes[at] == meanings.classes[first])
    saving = (copies.size - 1) * written_cost(tree, first)
    if named.has(first) or saving == 0 or saving < name_cost { continue }

    way = inside.filter(at => {
      earlier = tree.nodes[at]
      is_earlier_operand = earlier.end <= first < tree.nodes[earlier.parent].end
      is_earlier_operand and earlier.behavior != :harmless and not named.has(at)
    })

    if way.any(at => meanings.homes[at] > place) { return false }
    for top in way + copies {
      for at in top..tree.nodes[top].end { named.add(at) }
    }

    saved += saving
    name_count += 1 + way.size
    if saved >= 2 * name_count * name_cost { return true }
  }

  false
}

fn has_any_rich_group(tree: Tree, name_cost: Int) -> Bool {
  meanings = find_meanings(tree)
  List.filled_by(tree.nodes.size, at => at).any(at => has_rich_group(tree, meanings, at, name_cost))
}

test "unless repeats are rivals, no group is left that would save twice its cost" (seed: u16) {
  for expr in samples(seed) {
    tree = read_expr(expr, describe).tree
    classes = find_meanings(tree).classes
    if List.filled_by(classes.size, at => at).any(at => has_rival(tree, classes, at)) { continue }
    for name_cost in [u32(1), 2, 3, 5] {
      expect not has_any_rich_group(share(tree, Options { name_cost }), name_cost)
    }
  }
}

test "a missed group would be noticed" {
  (tree, _) = read_pair("(list (tick) (tick) (tick) (root x) (root x) (root y) (root y))", "x")
  expect has_any_rich_group(tree, 2) and not has_any_rich_group(tree, 3)
}
