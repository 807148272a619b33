// Looks in a result for a repeat that would save twice what its names cost, by giving each one a
// name at each place, in the plainest way. It may be left only if some name would then be unpaid.
import ../core/aliases { find_aliases, remove_aliases }
import ../core/checking { naming_flaw }
import ../core/classes_as_written { find_meanings }
import ../core/reading { read_expr }
import ../core/reviewing { review }
import ../core/rewriting { Changes, NewLet, rewrite }
import ../core/sharing { share }
import ../core/tree { Tree }
import ../subexpr { Options }
import ./language { describe }
import ./paying { names_pay, names_pay_alone, new_prefix }
import ./samples { layered, samples }
import ./trees { read_pair }

// Returns the first copy, in `named`, of a repeat that should have had a name.
fn missed_rich_repeat(original: Tree, named: Tree, options: Options) -> Int? {
  meanings = find_meanings(named)
  var is_moved = List.filled(named.nodes.size, false)
  for at in 1..named.nodes.size {
    is_moved[at] = has_new_name(original, named, at) or is_moved[named.nodes[at].parent]
  }

  all = List.filled_by(named.nodes.size, at => at)
  for first, node in named.nodes {
    cost = named.nodes[first..node.end].sum(each => named.symbols.cost(each.label))
    if cost == 0 or node.behavior == :has_effects { continue }

    may_leave = node.behavior == :harmless and options.lifts_from_conditions
    ceiling = max(meanings.homes[first], if may_leave { 0 } else { node.region })

    // If harmless work can't leave a condition, it's shared from its first copy onward. That may be
    // one under a condition, which a name has since moved this one ahead of.
    may_be_later = node.behavior == :harmless and not may_leave and is_moved[first]
    copies = all.filter(at => {
      is_copy = at >= first and meanings.classes[at] == meanings.classes[first]
      is_copy and not (may_be_later and named.nodes[at].region != node.region)
    })

    for last in copies[1..] {
      var place = first
      while named.nodes[place].end <= last { place = named.nodes[place].parent }
      reached = copies.filter(at => at < named.nodes[place].end)
      way = if node.behavior == :harmless {
        []
      } else {
        all.filter(at => is_in_way(named, at, place, first))
      }

      if place < ceiling or way.any(at => meanings.homes[at] > place) { break }

      name_count = 1 + way.count(at => not has_new_name(original, named, at))
      if (reached.size - 1) * cost < 2 * name_count * options.name_cost { continue }
      attempt = with_names(original, named, way, reached, place)
      if is_all_paid(original, attempt, options.name_cost) { return first }
    }
  }

  none
}

fn is_in_way(tree: Tree, at: Int, place: Int, first: Int) -> Bool {
  node = tree.nodes[at]
  at > place and node.behavior != :harmless and node.end <= first < tree.nodes[node.parent].end
}

fn has_new_name(original: Tree, named: Tree, at: Int) -> Bool {
  named.holder(at) is some(binder) and binder >= original.symbols.names.size
}

fn with_names(original: Tree, named: Tree, way: [Int], copies: [Int], place: Int) -> Tree {
  var symbols = named.symbols, changes = Changes {}
  for value in way + [copies[0]] {
    binder = symbols.declare(none)
    changes.lets.get_or_insert(place, []).push(NewLet { binder, value })
    changes.replacements[value] = :variable(binder)
  }

  for at in copies { changes.replacements[at] = :variable(symbols.names.size - 1) }
  wordy = rewrite(named, changes, symbols)
  tree = remove_aliases(wordy, find_aliases(wordy, original.symbols.names.size), symbols)
  if naming_flaw(original, tree) is some(flaw) { panic("this naming should be safe: {flaw}") }
  tree
}

// The plain judge decides, except on whether the repeats that pass a way are the ones that cover
// it.
fn is_all_paid(original: Tree, attempt: Tree, name_cost: u32) -> Bool {
  var symbols = attempt.symbols
  for edit name in symbols.names[original.symbols.names.size..] { name = new_prefix }
  spelled = Tree(attempt.nodes.map(node => node.label), symbols)
  names_pay(spelled, name_cost)
    and (names_pay_alone(spelled, name_cost)
      or review(original, attempt, name_cost, [], is_picky: false) is none)
}

test "a repeat that would save twice its cost is missed only if a name would go unpaid" (
  seed: u16,
  lifts: Bool,
) {
  for expr in samples(seed) + List.filled_by(30, i => layered(Int(seed) * 30 + i)) {
    tree = read_expr(expr, describe).tree
    for name_cost in [u32(1), 2, 3, 5] {
      options = Options { name_cost, lifts_from_conditions: lifts }
      expect missed_rich_repeat(tree, share(tree, options), options) is none
    }
  }
}

test "such a repeat would be noticed" {
  (heavy, options) = ("(heavy (+ a b))", Options { name_cost: 5 })
  (tree, _) = read_pair("(list {heavy} {heavy} (+ a b))", "x")
  expect missed_rich_repeat(tree, tree, options) == 1
  expect missed_rich_repeat(tree, tree, Options { name_cost: 6 }) is none

  // With a name for the heavy work too, the sum's name would save only 1.
  named = with_names(tree, tree, [], [2, 6, 9], 0)
  expect missed_rich_repeat(tree, named, Options {}) is not none
  expect missed_rich_repeat(tree, named, Options { name_cost: 2 }) is none
}
