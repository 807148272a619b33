// Decides which repeats get names, and where those are bound.
//
// It goes through the tree in the order of evaluation, so it meets a repeat at its first copy, and
// before any repeat inside it. That copy becomes the value of the new let.
import ../subexpr { Options }
import ./meaning { find_meanings }
import ./remaining { Remaining }
import ./rewriting { Changes, NewLet, rewrite }
import ./tree { Tree }

// A name for the node `value`, whose let goes around the node `place`.
data Name { value: Int, place: Int, other_copies: List<Int> }

type Search {
  tree: read Tree,
  homes: [Int],
  options: read Options,
  remaining: Remaining,
  path: List<Int> = [],         // The nodes above the current one, from the root down.
  unfinished: List<Name> = [],  // The names whose values are on that path.
  finished: List<Name> = [],    // The rest, each after any name that its value uses.
}

pub fn share(tree: Tree, options: Options) -> Tree {
  meanings = find_meanings(tree)
  remaining = Remaining(tree, meanings.classes)
  var search = Search { tree, homes: meanings.homes, options, remaining }
  for at in 0..tree.nodes.size {
    search.leave_until(at)
    if search.remaining.has(at) { search.enter(at) }
  }

  search.leave_until(tree.nodes.size)
  bind_names(tree, search.finished)
}

fn Search.enter(edit self, at: Int) {
  if @name_for(at) is some(name) { @unfinished.push(name) }
  @path.push(at)
}

// Leaves the nodes that end before `next`.
fn Search.leave_until(edit self, next: Int) {
  while @path.last() is some(at) and @tree.nodes[at].end <= next {
    _ = @path.pop()
    if @unfinished.last()?.value == at and @unfinished.pop() is some(name) { @finished.push(name) }
  }
}

fn Search.name_for(edit self, at: Int) -> Name? {
  node = @tree.nodes[at]
  if node.behavior != :harmless or not @remaining.may_repeat(at) { return none }

  ceiling = if @options.lifts_from_conditions { @homes[at] } else { max(@homes[at], node.region) }
  copies = @remaining.copies(at, @tree.nodes[ceiling].end)
  _ = try net_saving(copies.count, @remaining.cost(at), 1, @options.name_cost)

  other_copies = @remaining.remove_copies(at, copies.last)
  Name { value: at, place: @place_for(copies.last), other_copies }
}

// Returns what's gained by doing some work once in place of `count` times, at the price of some new
// names, or none if that isn't worthwhile.
fn net_saving(count: Int, cost: Int, name_count: Int, name_cost: u32) -> Int? {
  saving = (count - 1) * cost
  price = name_count * name_cost
  if saving > 0 and saving >= price { saving - price } else { none }
}

// Returns the deepest place for a let that both the current node and a later copy can see.
fn Search.place_for(self, last_copy: Int) -> Int {
  var place = @path[@path.partition_point(at => last_copy < @tree.nodes[at].end) - 1]

  // If the current node is inside another name's value, it has moved to that name's place.
  for name in reverse @unfinished {
    if name.value <= place { break }
    place = min(place, name.place)
  }

  place
}

fn bind_names(tree: Tree, names: [Name]) -> Tree {
  var symbols = tree.symbols, changes = Changes {}
  for name in names {
    binder = symbols.declare(none)
    changes.lets.get_or_insert(name.place, []).push(NewLet { binder, value: name.value })
    changes.replacements[name.value] = :variable(binder)
    for at in name.other_copies { changes.replacements[at] = :variable(binder) }
  }

  rewrite(tree, changes, symbols)
}
