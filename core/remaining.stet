// Keeps track of what's left of a tree while copies of its subtrees are replaced by names, so that
// no saving is counted twice.
import ./totals { Totals }
import ./tree { Tree }

pub type Remaining {
  tree: read Tree,
  classes: [Int],
  by_class: List<Int>,  // Every node, in order of class and then of position.
  ranks: List<Int>,     // Where each node is in `by_class`.
  is_gone: List<Bool>,
  is_hidden: List<Bool>,
  hidden_counts: Totals,  // Like `counts`, for the hidden nodes alone.
  is_held: List<Bool>,
  held_counts: Totals,  // And for the held ones.
  counts: Totals,       // In the order of `by_class`, 1 for each node that's left.
  costs: Totals,        // Each node's own cost, if it's left.
  risks: Totals,        // 1 for each node that's left and isn't harmless by itself.
}

// A node and its later copies: how many there are in all, which is last, and whether a let that
// may move holds one of them.
pub data Copies { count: Int, last: Int, is_held: Bool = false }

// A hidden node is one that's expected to go, as part of a larger copy. A held one is the value of
// a let that may move. Either list may be empty.
pub fn Remaining.new(
  tree: Tree,
  classes: [Int],
  take is_hidden: List<Bool> = [],
  take is_held: List<Bool> = [],
) -> Remaining {
  var by_class = List.filled_by(classes.size, at => at), ranks = List.filled(classes.size, 0)
  by_class.sort_by_int(at => classes[at])
  for rank, at in by_class { ranks[at] = rank }

  Remaining {
    tree,
    classes,
    ranks,
    is_gone: List.filled(classes.size, false),
    hidden_counts: Totals(List.filled_by(is_hidden.size, rank => Int(is_hidden[by_class[rank]]))),
    is_hidden,
    held_counts: Totals(List.filled_by(is_held.size, rank => Int(is_held[by_class[rank]]))),
    is_held,
    by_class,
    counts: Totals(List.filled(classes.size, 1)),
    costs: Totals(tree.nodes.map(node => tree.symbols.cost(node.label))),
    risks: Totals(tree.nodes.map(node => Int(tree.symbols.behavior(node.label) != :harmless))),
  }
}

pub fn Remaining.has(self, at: Int) -> Bool { not @is_gone[at] }

pub fn Remaining.cost(self, at: Int) -> Int { @costs.between(at, @tree.nodes[at].end) }

pub fn Remaining.can_fail(self, at: Int) -> Bool { @risks.between(at, @tree.nodes[at].end) > 0 }

// A quick test that rules most nodes out. The copy that it finds may be gone.
pub fn Remaining.may_repeat(self, at: Int) -> Bool {
  @by_class.get(@ranks[at] + 1) is some(next) and @classes[next] == @classes[at]
}

// Counts a node that's left, and the copies of it that are left between it and `end`. Hidden ones
// don't count, unless the first is hidden too, since then they haven't gone as expected, or a let
// holds one of the copies.
pub fn Remaining.copies(self, first: Int, end: Int) -> Copies {
  end_rank = @rank_from(first, end)
  last_rank = @counts.last_nonzero(end_rank) else panic("the first copy is left")
  var count = @counts.between(@ranks[first], end_rank)
  is_held = not @is_held.is_empty() and @held_counts.between(@ranks[first], end_rank) > 0
  if @is_hidden.get(first) == false and not is_held {
    count -= @hidden_counts.between(@ranks[first], end_rank)
  }

  Copies { count, last: @by_class[last_rank], is_held }
}

// Removes the copies of a node that are left from `start` up to `end`, and returns them.
pub fn Remaining.remove_copies(edit self, node: Int, start: Int, end: Int) -> List<Int> {
  start_rank = @rank_from(node, start)
  end_rank = @rank_from(node, end)
  var copies = List<Int>()
  while @counts.last_nonzero(end_rank) is some(rank) and rank >= start_rank {
    copies.push(@by_class[rank])
    @remove_subtree(@by_class[rank])
  }

  copies
}

// Returns where a node's copies from `start` on begin in `by_class`.
fn Remaining.rank_from(self, node: Int, start: Int) -> Int {
  @by_class.partition_point(at => (@classes[at], at) < (@classes[node], start))
}

fn Remaining.remove_subtree(edit self, top: Int) {
  var at = top
  while at < @tree.nodes[top].end {
    node = @tree.nodes[at]
    if @is_gone[at] {
      at = node.end
      continue
    }

    @is_gone[at] = true
    @counts.subtract(@ranks[at], 1)
    if @is_hidden.get(at) == true { @hidden_counts.subtract(@ranks[at], 1) }
    if @is_held.get(at) == true { @held_counts.subtract(@ranks[at], 1) }
    @costs.subtract(at, @tree.symbols.cost(node.label))
    if @tree.symbols.behavior(node.label) != :harmless { @risks.subtract(at, 1) }
    at += 1
  }
}
