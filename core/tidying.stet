// Clears up after a search that has moved the user's lets. That leaves aliases, copies that are now
// in the scope of a name for them, and new names that were chosen for work as it was written
// before.
import ./aliases { Turns, find_turns, without_aliases }
import ./cascading { find_cascade, with_steps }
import ./replacing { with_copies_replaced, with_copies_replaced_past_lets }
import ./stranding { take_back_stranded }
import ./tree { Tree }
import ./unnaming { clear_new_names, take_back_unpaid }

// How many passes read past lets, before a chain is left to the cascade.
const hurried_passes = 4

// How many times a naming that has run out of rounds may lose names.
const final_trims = 4

// One of these serves a whole naming.
pub type Tidier {
  name_cost: u32,
  room: Int,  // How large the tree may grow when new names are written out.
  turns: Turns,
  spare_passes: Int,  // How many more careful passes may follow another.
}

pub fn Tidier.new(original: Tree, name_cost: u32, spare_passes: Int) -> Tidier {
  Tidier { name_cost, room: 2 * original.nodes.size, turns: find_turns(original), spare_passes }
}

// Gives up the careful passes that are left.
pub fn Tidier.hurry(edit self) { @spare_passes = 0 }

pub fn Tidier.unaliased(edit self, take tree: Tree) -> Tree { without_aliases(tree, edit @turns) }

// Returns a tree with no aliases, in which no work is done in the scope of a name that holds it. It
// has no new names either, apart from those that make way for the user's lets.
//
// Each pass can leave aliases, and so bring more copies to light. A long chain would need a pass
// for each link, so this goes over to ways that are quicker, though their answers aren't as good.
pub fn Tidier.tidied(edit self, take tree: Tree) -> Tree {
  // The first careful pass is free, since most trees need it.
  if @spare_passes > 0 {
    tree = @cleared(tree)
    tree = with_copies_replaced(tree) else return tree
  }

  while @spare_passes > 0 {
    tree = @cleared(tree)
    tree = with_copies_replaced(tree) else return tree
    @spare_passes -= 1
  }

  for _ in 0..hurried_passes {
    tree = @cleared(tree)
    tree = with_copies_replaced_past_lets(tree) else return tree
  }

  @cascaded(tree)
}

fn Tidier.cleared(edit self, take tree: Tree) -> Tree { clear_new_names(@unaliased(tree), @room) }

// Replaces all the copies at once, in a chain of any length in which each alias that goes leaves
// another. It reads past no other lets, and leaves the new names as they are.
fn Tidier.cascaded(edit self, take tree: Tree) -> Tree {
  tree = @unaliased(tree)
  after = with_steps(tree, find_cascade(tree)) else return tree

  // If a new name became one of the user's now, it could hold copies that the cascade has passed.
  without_aliases(after, edit @turns, spells_new_names: false)
}

// Returns the tree without some of the new names that serve no purpose, if it can lose any.
pub fn Tidier.trimmed(self, tree: Tree) -> Tree? {
  take_back_unpaid(tree, @name_cost, @room) else take_back_stranded(tree, @room)
}

// Ends a naming that has run out of rounds. Unlike `tidied`, it keeps the new names that pay.
pub fn Tidier.finished(edit self, take tree: Tree) -> Tree {
  for _ in 0..final_trims {
    tree = @cascaded(tree)
    tree = @trimmed(tree) else return tree
  }

  @cascaded(tree)
}
