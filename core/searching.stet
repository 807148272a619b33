// One search, which decides which repeats get names, and where those are bound.
//
// It goes through the tree in the order of evaluation, so it meets a repeat at its first copy, and
// before any repeat inside it. That copy becomes the value of the new let. Later copies only have
// to be in the let's scope, so they may be under conditions of their own.
import ../subexpr { Options }
import ./binding { Bound, Name, Place, bind_names }
import ./checking { reuse_flaw }
import ./classes { unique_class }
import ./classes_as_written { Meanings, find_fixed_homes, find_meanings }
import ./classes_by_value { classes_for_search }
import ./moving { Lets, Movable }
import ./obstacles { Obstacles }
import ./remaining { Copies, Remaining }
import ./reviewing { Hint }
import ./tree { Binder, Tree }
import ./weighing { net_saving }

// Which of the lets that are already in its tree a search may move, and what it's looking for.
pub data Plan { movable: Movable = Movable {}, goal: Goal = :repeats }

pub type Goal =
  | repeats
  // Only those that one of the lets holds. Other work gets a name only to make way for them.
  | moves
  // Only those that save twice what their names and their way cost.
  | rich_repeats(Restraints)

pub data Restraints {
  ceilings: List<Int>,  // For each node, a further limit on how high its let may go.
  stops_at_first: Bool,
}

// The kind of work that a search names.
pub type Kind = fallible | harmless

// A node that has been given a name, and the node that its let goes around.
data Move { node: Int, place: Int }

// A repeat that got a name for its own sake, and the place that it was given then.
pub data Repeat { value: Int, place: Int, binder: Binder }

pub data Found { named: Tree, repeats: List<Repeat> }

data Offer { place: Int, gain: Int }

type Search {
  tree: read Tree,
  homes: List<Int>,  // Those of nodes still to come leave out the lets that may move.
  kind: Kind,
  options: read Options,
  plan: read Plan,
  lets: Lets?,    // It's none if no let is read as its value or may move.
  hints: [Hint],  // For each node, except on the first try.
  remaining: Remaining,
  obstacles: Obstacles = Obstacles.new(),
  path: List<Int> = [],           // The nodes above the current one, from the root down.
  moves: List<Move> = [],         // Those of them that have names.
  last_held: Int = 0,             // The latest obstacle that's the value of a let that may move.
  repeats: List<Move> = [],       // All the nodes that got names for their own sake.
  names: Map<Int, Name> = Map(),  // By the node that is the name's value.
}

pub fn search_for(tree: Tree, kind: Kind, options: Options, hints: [Hint], plan: Plan) -> Found {
  has_lets = options.reuses_names or plan.movable != Movable {}
  lets = if has_lets { Lets(tree, plan.movable) } else { none }
  meanings = meanings_for(tree, options, plan.movable)
  classes = without_effects(tree, meanings.classes)
  is_held = lets.map(each => List.filled_by(classes.size, at => each.holds(at))) else []
  remaining = Remaining(tree, classes, hints.map(hint => hint.is_hidden), is_held)
  var search = Search { tree, homes: meanings.homes, kind, options, plan, lets, hints, remaining }
  for at, node in tree.nodes {
    if not search.remaining.has(at) { continue }
    while search.path.last() is some(above) and above != node.parent { search.leave(above) }
    search.enter(at)
  }

  bound = bind_names(tree, search.names, classes, search.homes, search.lets)
    else return Found { named: tree, repeats: [] }
  Bound { named, binders } = take bound
  if options.reuses_names and reuse_flaw(tree, named) is some(flaw) {
    panic("a naming failed its check: {flaw}")
  }

  repeats = search.repeats.filter_map(move => {
    Repeat { value: move.node, place: move.place, binder: try binders.get(move.node) }
  })

  Found { named, repeats }
}

fn meanings_for(tree: Tree, options: Options, movable: Movable) -> Meanings {
  if not options.reuses_names {
    meanings = find_meanings(tree)
    if movable == Movable {} { return meanings }
    return Meanings { ..meanings, homes: find_fixed_homes(tree, movable) }
  }

  // The value of a let that has to stay can't be named or replaced, or it would be left an alias.
  // That goes for the lets of the pass before too, though only a harmless copy could replace those.
  var classes = classes_for_search(tree), homes = find_fixed_homes(tree, movable)
  for at in 0..tree.nodes.size {
    binder = tree.holder(at) else continue
    if binder < movable.first or (binder >= movable.end and tree.nodes[at].behavior != :harmless) {
      (classes[at], homes[at]) = (unique_class(at), at)
    }
  }

  Meanings { classes, homes }
}

// Work with effects has no copies, however alike it looks, so each piece gets a class of its own.
fn without_effects(tree: Tree, classes: [Int]) -> List<Int> {
  List.filled_by(classes.size, at => {
    if tree.nodes[at].behavior == :has_effects { unique_class(at) } else { classes[at] }
  })
}

fn Search.enter(edit self, at: Int) {
  if edit @lets is some(lets) { @homes[at] = max(@homes[at], lets.enter(at)) }
  @consider(at)
  @path.push(at)
}

fn Search.consider(edit self, at: Int) {
  if not @remaining.may_repeat(at) { return }
  var ceiling = @ceiling(at) else return
  if @plan.goal is :rich_repeats(restraints) {
    if restraints.stops_at_first and not @repeats.is_empty() { return }
    ceiling = max(ceiling, restraints.ceilings[at])
  }

  place = @chosen_place(at, ceiling) else return
  @repeats.push(Move { node: at, place })
  @moves.push(Move { node: at, place })
  @name(at, :around(place), at, place)

  lifted = @obstacles.lift_to(place)
  last = lifted.last() else return
  for node in lifted {
    @name(node, if node == last { :around(place) } else { :ahead_of(last) }, at, place)
  }
}

// Names a node or moves its let, and has the name replace the copies that follow the current node
// within `scope`.
fn Search.name(edit self, node: Int, place: Place, current: Int, scope: Int) {
  edit name = @names.get_or_insert(node, Name { place })
  name.place = place
  copies = @remaining.remove_copies(node, current + 1, @tree.nodes[scope].end)
  name.other_copies.extend(copies)

  // A name for work that can fail is an obstacle, so it's taken along by whatever goes higher.
  edit lets = @lets else return
  for at in [node] + copies {
    lets.note_name(at, if @kind == :fallible { 0 } else { scope })
  }
}

// Returns a lower limit on the place of a let for this node, or none if it can't have one now.
fn Search.ceiling(self, at: Int) -> Int? {
  claim if result is some(ceiling) {
    @tree.nodes[at].behavior != :has_effects
      and ceiling >= @homes[at]
      and (@tree.nodes[at].behavior == :harmless or ceiling >= @tree.nodes[at].region)
  }

  node = @tree.nodes[at]
  within_condition = max(@homes[at], node.region)
  match (@kind, node.behavior) {
    (:harmless, :harmless) if @options.lifts_from_conditions => @homes[at]
    (:harmless, :harmless) => within_condition
    (:fallible, :can_fail) => within_condition
    else => none
  }
}

fn Search.chosen_place(self, at: Int, ceiling: Int) -> Int? {
  hint = @hints.get(at) else return @best_place(at, ceiling)
  if @kind == :fallible {
    if hint.written.is_harmless { return none }

    // Work that will be moved aside gets its name at once, so that all of its copies can use it.
    if hint.role is :makes_way(place) {
      copies = try @copies_under(at, max(max(ceiling, place), @obstacles.hard_ceiling()))
      return if copies.last > at { @place_for(copies.last) } else { none }
    }
  }

  if hint.record.is_banned { none } else { @best_place(at, ceiling) }
}

// A higher let reaches more copies, but may overtake more obstacles, which then need names too.
// This tries going as far as the way is paid for, and then paying for 0, 1, 2, 4 and so on of those
// alone. It returns the place that gains the most.
fn Search.best_place(self, at: Int, ceiling: Int) -> Int? {
  highest = max(ceiling, @obstacles.hard_ceiling())
  var best = @offer(at, max(highest, @paid_up_to(at))), allowance = 0
  if @paid_up_to(at) <= highest { return best?.place }

  loop {
    if @offer(at, max(ceiling, @obstacles.ceiling(allowance))) is some(offer) {
      if offer.gain >= (best?.gain else 0) { best = offer }
    }

    if allowance >= @obstacles.names_needed(ceiling) { return best?.place }
    allowance = max(1, allowance * 2)
  }
}

// Returns the highest place that a let for this node can reach without paying for the way itself.
fn Search.paid_up_to(self, at: Int) -> Int {
  if @plan.goal is :rich_repeats(_) { return at }
  hint = @hints.get(at) else return 0
  :pays(place) = hint.role else return hint.record.credit

  // It paid for the way as that was last time. Names that have gone since may have left more in it.
  min(hint.record.credit, max(place, @obstacles.paid_ceiling()))
}

// Weighs one name for all the copies that a let under this ceiling can reach.
fn Search.offer(self, at: Int, ceiling: Int) -> Offer? {
  copies = try @copies_under(at, ceiling)
  place = @place_for(copies.last)
  if @plan.goal is :moves and not copies.is_held { return none }

  name_count = Int(not copies.is_held)
    + if place >= @paid_up_to(at) { 0 } else { @obstacles.names_needed(place) }
  var cost = @remaining.cost(at)
  if @hints.get(at) is some(hint) { cost = min(cost, hint.written.cost) }

  // Moving one of the user's lets is free, but a new name that moves counts as what it cost.
  priced_count = name_count + Int(copies.is_held and not @options.reuses_names)
  is_rich = (copies.count - 1) * cost >= 2 * priced_count * @options.name_cost
  if @plan.goal is :rich_repeats(_) and not is_rich { return none }
  Offer { place, gain: try net_saving(copies.count, cost, name_count, @options.name_cost) }
}

fn Search.copies_under(self, at: Int, ceiling: Int) -> Copies? {
  // The ceiling needn't be on the path, and may rule out every node that is.
  top = try @path.get(@path.partition_point(above => above < ceiling))
  copies = @remaining.copies(at, @tree.nodes[top].end)

  // If all that could fail in them has been named already, they wait for the harmless pass. The
  // last copy decides that, since it may be beyond the names that the first one sees.
  could_fail = @kind == :fallible and @tree.nodes[copies.last].behavior != :harmless
  if could_fail and not @remaining.can_fail(copies.last) { none } else { copies }
}

// Returns the deepest place for a let that both the current node and a later copy can see.
fn Search.place_for(self, last_copy: Int) -> Int {
  var place = @path[@path.partition_point(at => last_copy < @tree.nodes[at].end) - 1]

  // If the current node is inside another name's value, it has moved to that name's place.
  for move in reverse @moves {
    if move.node <= place { break }
    place = min(place, move.place)
  }

  place
}

// Leaves the last node of the path, which may be an obstacle to what follows it.
fn Search.leave(edit self, at: Int) {
  _ = @path.pop()
  move = if @moves.last()?.node == at { @moves.pop() } else { none }
  if @kind == :harmless { return }

  is_held = @lets?.holds(at) == true
  is_risky = @tree.symbols.behavior(@tree.nodes[at].label) != :harmless
  if move is none and not is_held and not is_risky and @makes_way_by_lets(at) { return }

  is_obstacle = @obstacles.close(at) or is_risky
  if move is some(named) {
    @obstacles.push(at, named.place, @homes[at])
  } else if is_obstacle and is_held and edit @lets is some(lets) {
    // It has a name already, and that goes along with whatever passes it.
    @obstacles.push(at, at, @homes[at])
    lets.note_name(at, 0)
  } else if is_obstacle {
    is_paid_for = @hints.get(at)?.role is some(:makes_way(_))
    @obstacles.push(at, none, @homes[at], is_paid_for)
  }

  if is_held and (is_obstacle or move is not none) { @last_held = at }
}

// Whether the user's lets hold the obstacles in a subtree, and could leave it. It then needs no
// name.
fn Search.makes_way_by_lets(self, at: Int) -> Bool {
  @options.reuses_names
    and @last_held > at
    and @tree.nodes[at].region != at
    and @obstacles.names_needed(at - 1) == 0
    and @obstacles.hard_ceiling() <= at
}
