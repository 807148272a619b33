// Work that can fail or has effects has to keep its turn among all the other work that does. This
// is a stack of all such work that comes before the current node, in the order that it runs.
pub type Obstacles { stack: List<Obstacle> }

data Obstacle {
  node: Int,
  // Where it runs, which is at its let if it has a name. These never decrease up the stack.
  place: Int,
  // The highest place that a let could reach, taking along this and what's under it as needed.
  ceiling: Int,
  unnamed: Int,      // How many have no name, of this one and those under it.
  last_unpaid: Int,  // The place of the last of those whose name isn't paid for yet, or else 0.
}

pub fn Obstacles.new() -> Obstacles { Obstacles { stack: [] } }

// Adds a subtree that has just ended. `let_place` is where it's bound, if it has a name, and it
// could move up as far as `ceiling`.
pub fn Obstacles.push(
  edit self,
  node: Int,
  let_place: Int?,
  ceiling: Int,
  is_paid_for: Bool = true,
) {
  @stack.push(Obstacle {
    node,
    place: let_place else node,
    ceiling: max(ceiling, @stack.last()?.ceiling else 0),
    unnamed: @unnamed_among(@stack.size) + Int(let_place is none),
    last_unpaid: if is_paid_for { @paid_ceiling() } else { node },
  })
}

// Returns a lower limit on the place of a let for the current node, if at most `allowance`
// obstacles may be given names to keep them ahead of it.
pub fn Obstacles.ceiling(self, allowance: Int) -> Int {
  top = @stack.last() else return 0
  staying = top.unnamed - allowance
  if staying <= 0 { return top.ceiling }
  max(top.ceiling, @stack[@stack.partition_point(obstacle => obstacle.unnamed < staying)].place)
}

// Returns the same if any number may.
pub fn Obstacles.hard_ceiling(self) -> Int { @stack.last()?.ceiling else 0 }

// Returns the same if only those that are paid for may, leaving aside the binders that they need.
pub fn Obstacles.paid_ceiling(self) -> Int { @stack.last()?.last_unpaid else 0 }

// Returns how many obstacles would need names if the current node were bound at `place`.
pub fn Obstacles.names_needed(self, place: Int) -> Int {
  @unnamed_among(@stack.size) - @unnamed_among(@count_up_to(place))
}

// Forgets the work that runs inside a subtree, which counts as one piece once it has ended. Returns
// whether there was any.
pub fn Obstacles.close(edit self, node: Int) -> Bool {
  outside = @count_up_to(node - 1)
  had_any = outside < @stack.size
  @stack.truncate(outside)
  had_any
}

// Moves all that a let at `place` would overtake up to that place, and returns it in order for
// the caller to name. From now on it moves as one piece, which the last of those nodes stands for.
pub fn Obstacles.lift_to(edit self, place: Int) -> List<Int> {
  lifted = @stack.split_off(@count_up_to(place))
  if lifted.last() is some(last) { @push(last.node, place, last.ceiling) }
  lifted.map(obstacle => obstacle.node)
}

fn Obstacles.count_up_to(self, place: Int) -> Int {
  @stack.partition_point(obstacle => obstacle.place <= place)
}

fn Obstacles.unnamed_among(self, count: Int) -> Int {
  if count == 0 { 0 } else { @stack[count - 1].unnamed }
}
