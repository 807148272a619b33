// Work that can fail has to keep its turn among everything else that can fail or has effects. This
// is a stack of all such work that comes before the current node, in the order that it runs.
pub type Obstacles { stack: List<Obstacle> }

data Obstacle {
  node: Int,
  // Where it runs, which is at its let if it has a name. These never decrease up the stack.
  place: Int,
  // The highest place that a let could reach, taking along this and what's under it as needed.
  ceiling: Int,
}

pub fn Obstacles.new() -> Obstacles { Obstacles { stack: [] } }

// Adds a subtree that has just ended. It could move up as far as `ceiling`.
pub fn Obstacles.push(edit self, node: Int, place: Int, ceiling: Int) {
  @stack.push(Obstacle { node, place, ceiling: max(ceiling, @ceiling()) })
}

// Returns a lower limit on the place of a let for the current node.
pub fn Obstacles.ceiling(self) -> Int { @stack.last()?.ceiling else 0 }

// Forgets the work that runs inside a subtree, which counts as one piece once it has ended. Returns
// whether there was any.
pub fn Obstacles.close(edit self, node: Int) -> Bool {
  outside = @count_up_to(node - 1)
  had_any = outside < @stack.size
  @stack.truncate(outside)
  had_any
}

// Moves all that a let at `place` would overtake up to that place, and returns it in order. From
// now on it moves as one piece, which the last of those nodes stands for.
pub fn Obstacles.lift_to(edit self, place: Int) -> List<Int> {
  lifted = @stack.split_off(@count_up_to(place))
  if lifted.last() is some(last) { @stack.push(Obstacle { ..last, place }) }
  lifted.map(obstacle => obstacle.node)
}

fn Obstacles.count_up_to(self, place: Int) -> Int {
  @stack.partition_point(obstacle => obstacle.place <= place)
}
