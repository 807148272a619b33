// Puts the user's names in place of the copies of their values that are in their scope.
import ./checking { reuse_flaw }
import ./classes_by_value { classes_past_lets, classes_with_lets, classes_without_aliases }
import ./holders { Holders }
import ./rewriting { Changes, rewrite }
import ./tree { Tree }
import ./tree_facts { written_costs }

// Returns none if no copy is left. Reading lets as they're written finds the largest copies.
// Leaving them out then finds at once what would otherwise take a pass for each alias inside
// another.
pub fn with_copies_replaced(tree: Tree) -> Tree? {
  first = replace_copies(tree, :with_lets) else return replace_copies(tree, :without_aliases)
  replace_copies(first, :without_aliases) else first
}

// The same, and then it also replaces the copies that differ in lets that can't fail.
pub fn with_copies_replaced_past_lets(tree: Tree) -> Tree? {
  first = with_copies_replaced(tree) else return replace_copies(tree, :past_lets)
  replace_copies(first, :past_lets) else first
}

// Which lets count as part of a copy. classes_by_value.stet has a function for each of these.
type Reading = with_lets | without_aliases | past_lets

// Makes one pass, from the outside in. It returns none if it finds no copy.
fn replace_copies(tree: Tree, reading: Reading) -> Tree? {
  claim if result is some(after) { reuse_flaw(tree, after) is none }

  if not tree.nodes.any(node => node.label is :let(binder) and not tree.symbols.is_new(binder)) {
    return none
  }

  classes = match reading {
    :with_lets => classes_with_lets(tree)
    :without_aliases => classes_without_aliases(tree)
    :past_lets => classes_past_lets(tree).classes
  }

  costs = written_costs(tree)
  var holders = Holders(), changes = Changes {}, at = 0
  while at < tree.nodes.size {
    node = tree.nodes[at]
    parent = tree.nodes[node.parent]
    if node.slot == 1 and parent.label is :let(binder) and not tree.symbols.is_new(binder) {
      holders.note(classes.of_names[binder], tree, node.parent)

      // A name whose value is a let holds both that let and its body.
      value = tree.value_of(node.parent)
      if tree.nodes[value].label is :let(_)
          and tree.nodes[value].behavior != :has_effects
          and reading != :past_lets {
        for held in [value, tree.innermost_body(value)] {
          holders.note(classes.of_nodes[held], tree, node.parent)
        }
      }
    }

    if costs[at] > 0
        and holders.name_for(classes.of_nodes[at], at) is some(name)
        and (node.label is not :let(_) or goes_whole(tree, at, reading, classes.of_nodes, costs)) {
      changes.replacements[at] = :variable(name)
      at = node.end
    } else {
      at += 1
    }
  }

  if changes.replacements.is_empty() { return none }
  after = rewrite(tree, changes, copy tree.symbols)
  if reuse_flaw(tree, after) is some(flaw) { panic("reusing names failed its check: {flaw}") }
  after
}

// A let that's left out has the class of its body, but it's the body that's the copy. A step of a
// chain goes whole, though, and so does a let that isn't left out, if it would do its work again.
fn goes_whole(tree: Tree, at: Int, reading: Reading, classes: [Int], costs: [Int]) -> Bool {
  match reading {
    :with_lets => true
    :without_aliases => classes[at] != classes[tree.body_of(at)] and names_work(tree, at, costs)
    :past_lets => tree.holder(at) is not none
  }
}

// Whether this row of lets has one of the user's whose value costs something.
fn names_work(tree: Tree, top: Int, costs: [Int]) -> Bool {
  var at = top
  while tree.nodes[at].label is :let(binder) {
    if costs[tree.value_of(at)] > 0 and not tree.symbols.is_new(binder) { return true }
    at = tree.body_of(at)
  }

  false
}
