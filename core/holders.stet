// Keeps track of which let holds each class of work, for a pass that goes through a tree in order.
import ./tree { Binder, Tree }

// A let's binder, and the nodes in its scope.
data Holder { binder: Binder, start: Int, end: Int }

pub type Holders { by_class: Map<Int, Holder> = Map() }

pub fn Holders.new() -> Holders { Holders {} }

// Notes that a let holds this class. Lets have to be noted in the order that their bodies start. Of
// those that are in scope together, the outermost is the one that counts.
pub fn Holders.note(edit self, class: Int, tree: Tree, let_at: Int) {
  node = tree.nodes[let_at]
  holder = Holder { binder: node.label.first_binder(), start: tree.body_of(let_at), end: node.end }
  edit outermost = @by_class.get_or_insert(class, holder)
  if outermost.end <= holder.start { outermost = holder }
}

// Returns the name that holds this class, if one is in scope at this node.
pub fn Holders.name_for(self, class: Int, at: Int) -> Binder? {
  holder = try @by_class.get(class)
  if holder.start <= at < holder.end { holder.binder } else { none }
}
