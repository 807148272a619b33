// Takes the package's own names out of a result again, by writing their values out. A name stays if
// its work has to keep its turn. `room` is how many nodes the result can have before it has to be
// written more briefly.
import ./checking { naming_flaw, reuse_flaw }
import ./classes_by_value { classes_with_lets }
import ./inlining { Uses, lets_in_turn }
import ./rewriting { Changes, rewrite }
import ./tree { Binder, Label, Tree }
import ./tree_facts { enclosing_new_values, new_lets, use_counts, written_costs }
import ./weighing { net_saving }

// Takes out all the new names, so that they can be chosen afresh, except those that make way for
// the user's lets. Harmless values go first, since they may hold the first use of another name.
pub fn clear_new_names(take tree: Tree, room: Int) -> Tree {
  harmless = new_lets(tree).filter(at => tree.nodes[tree.value_of(at)].behavior == :harmless)
  if not harmless.is_empty() { tree = written_out(tree, harmless, room) }
  if new_lets(tree).is_empty() { return tree }

  in_turn = lets_in_turn(tree, first_uses(tree)).map(((at, _)) => at)
  if in_turn.is_empty() { tree } else { written_out(tree, in_turn, room) }
}

// Leaves the new names that pay, and takes back some of the rest. It returns none if none can go.
pub fn take_back_unpaid(tree: Tree, name_cost: u32, room: Int) -> Tree? {
  (counts, costs) = (use_counts(tree), written_costs(tree))
  unpaid = new_lets(tree).filter(at => {
    net_saving(counts[tree.nodes[at].label.first_binder()], costs[tree.value_of(at)], 1, name_cost)
      is none
  })

  take_back_some_of(tree, unpaid, room)
}

// Takes back those of these lets whose values are harmless, or failing that, those whose work keeps
// its turn without them. It returns none if none can go.
pub fn take_back_some_of(tree: Tree, lets: [Int], room: Int) -> Tree? {
  if lets.is_empty() { return none }
  var idle = lets.filter(at => tree.nodes[tree.value_of(at)].behavior == :harmless)
  if idle.is_empty() {
    idle = lets_in_turn(tree, leading_uses(tree, lets)).map(((at, _)) => at)
  }

  if idle.is_empty() { none } else { written_out(tree, idle, room) }
}

// Finds the first use of each of these lets' names, as the tree is written. But a name has to stay
// if it has several and that one is in a later new name's value, which it has then made way for.
fn leading_uses(tree: Tree, lets: [Int]) -> List<Uses> {
  counts = use_counts(tree)
  var unseen = Map.of(lets, at => (tree.nodes[at].label.first_binder(), at))
  var uses = List.filled(counts.size, Uses.many)
  enclosing = enclosing_new_values(tree)
  for at, node in tree.nodes {
    :variable(binder) = node.label else continue
    let_at = unseen.swap_remove(binder) else continue
    if counts[binder] == 1 or enclosing[at] <= let_at { uses[binder] = :once(at) }
  }

  uses
}

// Finds the use of each new name that would come first if they were all written out. Later uses
// only give what that one gave, so the name counts as used once.
fn first_uses(tree: Tree) -> List<Uses> {
  var uses = List.filled(tree.symbols.names.size, Uses.many)
  var values = List<Int?>.filled(uses.size, none), waiting: List<Int> = [0]
  while waiting.pop() is some(at) {
    match tree.nodes[at].label {
      :let(binder) if tree.symbols.is_new(binder) => {
        values[binder] = tree.value_of(at)
        waiting.push(tree.body_of(at))
      }
      :variable(binder) => if values[binder].take() is some(value) {
        uses[binder] = :once(at)
        waiting.push(value)
      }
      :let(_) | :apply(_, _) => for child in reverse tree.children(at) { waiting.push(child) }
    }
  }

  uses
}

// A value may spell out a large table that the copies which it replaced knew by name. Writing that
// at every use would multiply the two.
fn written_out(tree: Tree, lets: [Int], room: Int) -> Tree {
  values = Map.of(lets, at => (tree.nodes[at].label.first_binder(), tree.value_of(at)))
  if fits_in_full(tree, values, room) { in_full(tree, values) } else { in_brief(tree, values) }
}

// The node that's the value of each name that's to be written out.
type Values = Map<Binder, Int>

fn fits_in_full(tree: Tree, values: Values, room: Int) -> Bool {
  var sizes = List.filled(tree.nodes.size, 0)
  for at in tree.finishing_order() {
    node = tree.nodes[at]
    sizes[at] = match node.label {
      :variable(binder) if values.get(binder) is some(value) => sizes[value]
      :let(binder) if values.has(binder) => sizes[tree.body_of(at)]
      else => sizes[at] + 1
    }

    if sizes[at] > room { return false }
    if at > 0 { sizes[node.parent] += sizes[at] }
  }

  true
}

fn in_full(tree: Tree, values: Values) -> Tree {
  claim naming_flaw(result, tree) is none

  var changes = Changes {}
  for _, value in values {
    let_at = tree.nodes[value].parent
    changes.replacements[let_at] = :node(tree.body_of(let_at))
  }

  for at, node in tree.nodes {
    if node.label is :variable(binder) and values.get(binder) is some(value) {
      changes.replacements[at] = :node(value)
    }
  }

  plain = with_distinct_binders(rewrite(tree, changes, copy tree.symbols))
  if naming_flaw(plain, tree) is some(flaw) { panic("an unnaming failed its check: {flaw}") }
  plain
}

// A visit says whether the node has been written once already.
type Step = visit(Int, Bool) | open(Binder) | close(Binder)

// Writes each value in full at its first use. At the others, it puts the user's names in place of
// the parts that those hold, so each is no larger than the copy that was there to begin with.
fn in_brief(tree: Tree, values: Values) -> Tree {
  claim reuse_flaw(result, tree) is none

  classes = classes_with_lets(tree)
  var holders = Map<Int, Binder>()  // The outermost of the user's lets in scope, for each class.
  var written = Set<Binder>(), labels = List<Label>(), steps: List<Step> = [:visit(0, false)]
  while steps.pop() is some(step) {
    match step {
      :open(binder) => if not tree.symbols.is_new(binder) {
        _ = holders.get_or_insert(classes.of_names[binder], binder)
      }
      :close(binder) => if holders.get(classes.of_names[binder]) == binder {
        _ = holders.swap_remove(classes.of_names[binder])
      }
      :visit(at, is_again) => {
        node = tree.nodes[at]

        // A let's whole value stays, or it would be left an alias.
        may_shrink = is_again and node.end > at + 1 and labels.last() is not some(:let(_))
        match node.label {
          _ if may_shrink and holders.get(classes.of_nodes[at]) is some(holder) =>
            labels.push(:variable(holder))
          :variable(binder) if values.get(binder) is some(value) => {
            steps.push(:visit(value, written.has(binder)))
            written.add(binder)
          }
          :let(binder) => {
            body = Step.visit(tree.body_of(at), is_again)
            if values.has(binder) {
              steps.push(body)
            } else {
              labels.push(node.label)
              steps.append([
                :close(binder),
                body,
                :open(binder),
                :visit(tree.value_of(at), is_again),
              ])
            }
          }
          :variable(_) | :apply(_, _) => {
            labels.push(node.label)
            for child in reverse tree.children(at) { steps.push(:visit(child, is_again)) }
          }
        }
      }
    }
  }

  plain = with_distinct_binders(Tree(labels, copy tree.symbols))
  if reuse_flaw(plain, tree) is some(flaw) { panic("an unnaming failed its check: {flaw}") }
  plain
}

// Gives each later copy of a value its own binders, spelled as the first copy's are.
fn with_distinct_binders(tree: Tree) -> Tree {
  var symbols = tree.symbols, labels = List<Label>()
  var latest = List<Binder?>.filled(symbols.names.size, none)
  for node in tree.nodes {
    count = symbols.name_count(node.label)
    for i in 0..count {
      binder = node.label.first_binder() + i
      latest[binder] = if latest[binder] is none {
        binder
      } else {
        symbols.declare(tree.symbols.names[binder])
      }
    }

    labels.push(match node.label {
      :variable(binder) => :variable(latest[binder] else binder)
      :let(binder) => :let(latest[binder] else binder)
      :apply(operator, first) if count > 0 => :apply(operator, latest[first] else first)
      :apply(_, _) => node.label
    })
  }

  Tree(labels, symbols)
}
