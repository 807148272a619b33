// Keeps track of the lets that are already in a tree, and that a search may move.
//
// The search moves one by giving its value a new name, which also takes over the let's uses. That
// leaves the let behind as an alias, and when that goes, the new name gets its spelling.
import ./maxima { Maxima }
import ./tree { Binder, Tree }

// The binders from `first` up to `end`, whose lets may move. Where names are read as their
// values, the lets before `first` have to stay just as they are.
pub data Movable { first: Binder = 0, end: Binder = 0 }

pub fn Movable.has(self, binder: Binder) -> Bool { @first <= binder < @end }

pub type Lets {
  tree: read Tree,
  uses: Map<Int, List<Int>>,      // For the value of each let that may move, its name's uses.
  places: Map<Int, Int> = Map(),  // Where those that have moved count as being.
  // The same for each use whose let has been entered, and each copy that a name has replaced.
  needs: Maxima,
}

pub fn Lets.new(tree: Tree, movable: Movable) -> Lets {
  var values = Map<Binder, Int>(), uses = Map<Int, List<Int>>()
  for at, node in tree.nodes {
    match node.label {
      :let(binder) if movable.has(binder) => {
        values[binder] = tree.value_of(at)
        uses[tree.value_of(at)] = []
      }
      :variable(binder) if values.get(binder) is some(value) => uses[value].push(at)
      else => {}
    }
  }

  Lets { tree, uses, needs: Maxima(tree.nodes.size) }
}

// Whether this node is the value of a let that may move.
pub fn Lets.holds(self, at: Int) -> Bool { @uses.has(at) }

// Returns the uses of that let's name, if it is.
pub fn Lets.uses_of(self, at: Int) -> [Int] {
  if @uses.get(at) is some(uses) { uses } else { [] }
}

// Notes that a name now stands for this node, and that work which uses it may go as high as
// `place`. That can be lower than the node's own home, if the name's value is written with other
// names.
pub fn Lets.note_name(edit self, at: Int, place: Int) {
  @needs.raise(at, place)
  if @holds(at) { @places[at] = place }
}

// Takes the nodes in order. It returns the highest place that this one could move to with those
// names still in scope, now that all the lets around it have been dealt with.
pub fn Lets.enter(edit self, at: Int) -> Int {
  node = @tree.nodes[at]
  if node.slot == 1 and @uses.get(@tree.value_of(node.parent)) is some(uses) {
    place = @places.get(@tree.value_of(node.parent)) else at
    for use in uses { @needs.raise(use, place) }
  }

  @needs.between(at, node.end)
}
