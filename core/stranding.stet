// Takes back the new names that a later round has left with no purpose.
//
// When a copy goes, a name may lose the use that gave it its turn. It then looks as if it had to
// stay where it is, but its work, or the work ahead of its next use, has been done before and can't
// fail.
import ./checking { is_fairly_eased }
import ./classes_by_value { classes_past_lets }
import ./tree { Binder, Label, Operator, Tree }
import ./unnaming { take_back_some_of }

// Returns the lets of the new names that save nothing, and that no other let passes on the way to a
// use.
pub fn stranded_lets(tree: Tree) -> List<Int> {
  var lets = List<Int?>.filled(tree.symbols.names.size, none)
  var is_used = List.filled(lets.size, false), latest: Binder? = none
  for at in tree.finishing_order() {
    if tree.nodes[at].label is :variable(binder) {
      if is_used[binder] or latest != binder { lets[binder] = none }
      is_used[binder] = true
    }

    binder = tree.holder(at) else continue
    if tree.symbols.is_new(binder) { lets[binder] = tree.nodes[at].parent }
    latest = binder
  }

  lets.filter_map(at => at)
}

// Returns none if there are none that can go. Work may have been done before only thanks to one of
// those names, and then it isn't safe once that's written out.
pub fn take_back_stranded(tree: Tree, room: Int) -> Tree? {
  lets = stranded_lets(tree)
  if lets.is_empty() { return none }

  eased_before = eased(tree)
  eased_after = try take_back_some_of(eased_before, lets, room)
  after = restored(eased_after)
  if is_fairly_eased(tree, eased_before) and is_fairly_eased(after, eased_after) {
    after
  } else {
    none
  }
}

// Gives each operator a harmless twin, and uses that wherever its work has been done before.
fn eased(tree: Tree) -> Tree {
  is_known = classes_past_lets(tree).is_known
  count = tree.symbols.operators.size
  labels = List.filled_by(tree.nodes.size, at => match tree.nodes[at].label {
    :apply(operator, first) if is_known[at] => Label.apply(count + operator, first)
    label => label
  })

  var symbols = copy tree.symbols
  symbols.operators += tree.symbols.operators.map(each => Operator { ..each, behavior: :harmless })
  Tree(labels, symbols)
}

fn restored(tree: Tree) -> Tree {
  count = tree.symbols.operators.size / 2
  labels = tree.nodes.map(node => match node.label {
    :apply(operator, first) if operator >= count => Label.apply(operator - count, first)
    label => label
  })

  var symbols = copy tree.symbols
  symbols.operators.truncate(count)
  Tree(labels, symbols)
}
