// Adds names to a finished naming, for the repeats that are left in it and would save twice what
// their names cost. A search that had to choose between rivals can miss some of those.
//
// They're looked for in the result as it's written, where the names that are already there can make
// way for free. What's added stays only if the review finds that every name still earns its keep.
import ../subexpr { Options }
import ./aliases { find_aliases, remove_aliases }
import ./budget { affordable_tries }
import ./classes_as_written { find_meanings }
import ./moving { Movable }
import ./reviewing { Hint, failed_names }
import ./searching { Kind, Plan, Restraints, search_for }
import ./tree { Binder, Tree }
import ./tree_facts { enclosing_new_values, written_costs }

// Trying many repeats at once keeps the time close to linear, but it can refuse one for the fault
// of another. So they're then tried alone, in as many tries as the tree can afford.
const tries_together = 16

type TopUp {
  original: read Tree,
  options: read Options,
  hints: [Hint],  // Those that the naming was made with.
  first_movable: Binder,
  named: Tree,
  tries_left: Int = tries_together,
  is_alone: Bool = false,
}

pub fn top_up(
  original: Tree,
  take named: Tree,
  options: Options,
  plan: Plan,
  hints: [Hint],
) -> Tree {
  // Only a name that has failed makes a search pass over a repeat that pays.
  if plan.goal is not :repeats or not hints.any(hint => hint.record.has_failed) { return named }
  if not options.reuses_names and not has_rivals(original) { return named }

  first_movable = if options.reuses_names {
    plan.movable.first
  } else {
    original.symbols.names.size
  }

  var top_up = TopUp { original, options, hints, first_movable, named }
  top_up.add_all()
  if top_up.tries_left < tries_together {
    top_up.tries_left = affordable_tries(original)
    top_up.is_alone = true
    top_up.add_all()
  }

  take top_up.named
}

// Whether some repeat has other work inside it, which is then a repeat too.
fn has_rivals(tree: Tree) -> Bool {
  classes = find_meanings(tree).classes
  costs = written_costs(tree)
  var counts = List.filled(classes.size, 0)
  for class in classes { counts[class] += 1 }

  var is_repeated = List.filled(classes.size, false)  // Whether it's a repeat, or is inside one.
  for at, node in tree.nodes {
    if is_repeated[node.parent] and (costs[at] > 0 or node.behavior != :harmless) { return true }
    is_repeated[at] = is_repeated[node.parent] or counts[classes[at]] > 1
  }

  false
}

fn TopUp.add_all(edit self) {
  loop {
    has_added = @add(:fallible)
    if not @add(:harmless) and not has_added { return }
  }
}

// Returns whether it could add any names. A repeat that's refused is tried again at a deeper place,
// with fewer copies, but only after those that weren't to blame have been tried without it.
fn TopUp.add(edit self, kind: Kind) -> Bool {
  var ceilings = @first_ceilings(kind), blameless = Set<Int>()
  while @tries_left > 0 {
    is_narrowed = not blameless.is_empty()
    allowed = List.filled_by(ceilings.size, at => {
      if is_narrowed and not blameless.has(at) { at } else { ceilings[at] }
    })

    movable = Movable { first: @first_movable, end: @named.symbols.names.size }
    restraints = Restraints { ceilings: allowed, stops_at_first: @is_alone }
    plan = Plan { movable, goal: :rich_repeats(restraints) }
    found = search_for(@named, kind, @options, [], plan)
    blameless = Set()
    if found.repeats.is_empty() {
      if is_narrowed { continue }
      return false
    }

    @tries_left -= 1
    aliases = find_aliases(found.named, @original.symbols.names.size)
    attempt = remove_aliases(found.named, aliases, found.named.symbols)
    failed = failed_names(@original, attempt, @options.name_cost, @hints, @options.reuses_names)
    if failed.is_empty() {
      @named = attempt
      return true
    }

    suspects = with_neighbors(attempt, failed)
    is_anyone_blamed = found.repeats.any(repeat => suspects.has(repeat.binder))
    for repeat in found.repeats {
      if is_anyone_blamed and not suspects.has(repeat.binder) {
        blameless.add(repeat.value)
      } else {
        ceilings[repeat.value] = repeat.place + 1
      }
    }
  }

  false
}

// If nothing may leave a condition, work is shared from its first copy onward. A name's value may
// have moved ahead of a copy under a condition, but that doesn't make it the first.
fn TopUp.first_ceilings(self, kind: Kind) -> List<Int> {
  var ceilings = List.filled(@named.nodes.size, 0)
  if kind == :fallible or @options.lifts_from_conditions { return ceilings }

  var values = Map<Int, Int>()  // The first value of a new name, for each class.
  for at, class in find_meanings(@named).classes {
    if values.get(class) is some(value) {
      if @named.nodes[at].region != @named.nodes[value].region { ceilings[value] = value }
    } else if @named.holder(at) is some(binder) and @original.symbols.predates(binder) {
      values[class] = at
    }
  }

  ceilings
}

// Adds each name that's used in the value of one of these, or whose value uses one of them.
fn with_neighbors(tree: Tree, names: Set<Binder>) -> Set<Binder> {
  var all = copy names
  enclosing = enclosing_new_values(tree)
  for at, node in tree.nodes {
    if node.label is :variable(used) and tree.holder(enclosing[at]) is some(owner) {
      if names.has(owner) { all.add(used) }
      if names.has(used) { all.add(owner) }
    }
  }

  all
}
