// Judges a finished naming, and tells the search what it should know if it has to try again.
//
// The search can only estimate what a name saves, since the names that it makes later may take over
// parts of the value, or some of the uses.
import ./classes_as_written { find_meanings }
import ./names { Name, Written, find_names, measure }
import ./tree { Binder, Tree }
import ./ways { Toll, find_reaches }
import ./weighing { Weights, weigh }

// How things stand for a node, supposing that the names that earned their keep stay.
pub data Hint { written: Written, is_hidden: Bool, role: Role = :nothing, record: Record }

// What a node's name is for, and the highest place that its let needs for that.
pub type Role = nothing | pays(Int) | makes_way(Int)

// What all the tries so far have shown about a node.
pub data Record {
  credit: Int = 0,  // The highest place that it may reach in the hope that others share the way.
  has_failed: Bool = false,  // It was the value of a name that didn't earn its keep.
  is_banned: Bool = false,  // It may get a name only to make way.
}

type Review { tree: read Tree, weights: Weights, tolls: List<Toll>, reaches: List<Int> }

// Returns none if each name pays, or makes way for some that cover its price between them. If it's
// picky, it also asks for another try where that might share more.
pub fn review(
  tree: Tree,
  named: Tree,
  name_cost: u32,
  earlier: [Hint],
  is_picky: Bool,
  reuses_names: Bool = false,
) -> List<Hint>? {
  if named.symbols.names.size == tree.symbols.names.size { return none }

  var names = find_names(tree, named)
  has_alias = names.any(name => name.copies.is_empty())
  names.retain(name => not name.copies.is_empty())

  verdict = judge(tree, edit names, name_cost, earlier, reuses_names)
  is_sound = not has_alias and not names.any(name => verdict.has_failed(name))
  may_improve =
    is_sound and is_picky and (verdict.misses_copy(names) or verdict.may_hold_up(names, earlier))
  if is_sound and not may_improve { return none }

  var records = List.filled_by(tree.nodes.size, at => record_at(earlier, at))
  verdict.note_failures(names, edit records)
  verdict.limit_credit(edit records)

  // A name that didn't pay may do so once the others have gone, so they're all weighed again.
  names = names.filter_map(name => verdict.what_stays(name, records))
  left = weigh(tree, names, name_cost, value => verdict.is_paid_for(value))
  names.retain(name => left.keeps(name))

  written = measure(tree, names)
  var hints = List.filled_by(tree.nodes.size, at => {
    Hint { written: written[at], is_hidden: left.is_hidden[at], record: records[at] }
  })

  for name in names {
    role: Role = if left.makes_way(name) { :makes_way(name.place) } else { :pays(name.place) }
    for at in name.copies { hints[at].role = role }
  }

  hints
}

// Returns the new names that don't earn their keep, in a naming that has no aliases among them.
pub fn failed_names(
  tree: Tree,
  named: Tree,
  name_cost: u32,
  earlier: [Hint],
  reuses_names: Bool,
) -> Set<Binder> {
  var names = find_names(tree, named)
  names.retain(name => not name.copies.is_empty())
  verdict = judge(tree, edit names, name_cost, earlier, reuses_names)
  Set.of(names.filter(name => verdict.has_failed(name)).map(name => name.binder))
}

fn judge(
  tree: Tree,
  edit names: [Name],
  name_cost: u32,
  earlier: [Hint],
  reuses_names: Bool,
) -> Review {
  from tree

  for edit name in names {
    name.is_on_credit = record_at(earlier, name.value()).credit <= name.place
    name.is_free = reuses_names and name.copies.any(at => tree.holder(at) is not none)
  }

  weights = weigh(tree, names, name_cost, _ => true)
  tolls = weights.tolls(names, name_cost)
  Review { tree, reaches: find_reaches(tree, tolls), weights, tolls }
}

fn record_at(hints: [Hint], at: Int) -> Record { hints.get(at)?.record else Record {} }

fn Review.is_paid_for(self, value: Int) -> Bool {
  @tolls[value] is :paid(_) and @tolls[value].is_open(@tree, @reaches[value])
}

fn Review.has_failed(self, name: Name) -> Bool {
  if @weights.is_hidden[name.value()] { return false }
  not @weights.keeps(name)
    or (@weights.makes_way(name) and not @is_paid_for(name.value()))
    or name.copies.any(at => at >= @tree.nodes[@reach(name)].end)
}

fn Review.reach(self, name: Name) -> Int { @reaches[@weights.leader(name)] }

// Work gets a name to make way only once the search has passed it, and perhaps some of its copies.
fn Review.misses_copy(self, names: [Name]) -> Bool {
  if @tolls.all(toll => toll is :free) { return false }

  var name_at = List<Int?>.filled(@tree.nodes.size, none)
  for i, name in names {
    for at in name.copies { name_at[at] = i }
  }

  var in_scope = Map<Int, Int>()  // The latest name for each class.
  for at, class in find_meanings(@tree).classes {
    if @weights.is_hidden[at] or @tree.nodes[at].behavior != :can_fail { continue }
    if in_scope.get(class) is some(i) and at < @tree.nodes[names[i].place].end {
      if name_at[at] != i { return true }
    } else if name_at[at] is some(i) {
      in_scope[class] = i
    }
  }

  false
}

// A value may be named as work that can fail, and then lose all such work to other names. If it's
// in harmless work that needs a binder, the search has let nothing pass that, for no reason.
fn Review.may_hold_up(self, names: [Name], earlier: [Hint]) -> Bool {
  values = names.map(name => name.value()).filter(at => {
    was_known = earlier.get(at)?.written.is_harmless == true
    @weights.written[at].is_harmless and @tree.nodes[at].behavior != :harmless and not was_known
  })

  if values.is_empty() { return false }

  var is_tied = List.filled(@tree.nodes.size, false)
  for at, home in find_meanings(@tree).homes {
    is_tied[at] = @weights.written[at].is_harmless and (home > 0 or is_tied[@tree.nodes[at].parent])
  }

  values.any(at => is_tied[at])
}

// Hints are enough for most names that fail. One that fails again takes a ban to settle.
fn Review.note_failures(self, names: [Name], edit records: [Record]) {
  var rivals_of = Map<Int, List<Name>>()  // For each value that has failed again.
  for name in names {
    // Less credit will be enough to stop a name that pays.
    if @has_failed(name) and not (name.is_on_credit and @weights.pays(name)) {
      if records[name.value()].has_failed { rivals_of[name.value()] = [] }
      records[name.value()].has_failed = true
    }
  }

  for name in names {
    inner = @weights.written[name.value()].relies_on else continue
    if edit rivals_of.get(inner) is some(rivals) and not records[name.value()].is_banned {
      rivals.push(name)
    }
  }

  for name in names {
    if rivals_of.get(name.value()) is some(rivals) { @ban_one_side(name, rivals, edit records) }
  }
}

// The rivals have this name in their values, so they take over its uses, and it cuts their cost.
// The side that could save less gives way first.
fn Review.ban_one_side(self, name: Name, rivals: [Name], edit records: [Record]) {
  if rivals.is_empty() {
    records[name.value()].is_banned = true  // Its later copies may do better without this one.
    return
  }

  gives_way = not records[name.value()].is_banned
    and rivals.any(rival => not @leaves_condition(rival) and @most_saved(rival) > @most_saved(name))
  for at in name.copies { records[at].is_banned = gives_way }
  if gives_way { return }
  for rival in rivals {
    for at in rival.copies { records[at].is_banned = true }
  }
}

fn Review.most_saved(self, name: Name) -> Int {
  (name.copies.size - 1) * @weights.written[name.value()].cost
}

// Such a name depends on its leader's, without which it could fail.
fn Review.leaves_condition(self, name: Name) -> Bool {
  @tree.nodes[name.value()].region > name.place
}

// A way that no gain had to pass hasn't been refused, and other copies may still pay for it.
fn Review.limit_credit(self, edit records: [Record]) {
  tried = @tolls.map(toll => if toll is :unused { Toll.free } else { toll })
  for at, reach in find_reaches(@tree, tried) {
    records[at].credit = max(records[at].credit, reach)
  }
}

// Returns the name with just the copies that its way is open to, or none if it can't stay at all.
fn Review.what_stays(self, name: Name, records: [Record]) -> Name? {
  (value, leader, reach) = (name.value(), @weights.leader(name), @reach(name))
  if records[value].is_banned and not @is_paid_for(value) { return none }

  has_lost_leader = @tolls[leader] is not :free and not @is_paid_for(leader)
  if has_lost_leader and @leaves_condition(name) { return none }

  copies = name.copies.filter(at => at < @tree.nodes[reach].end)
  if copies.is_empty() {
    none
  } else {
    Name { ..name, place: max(name.place, min(reach, value)), copies }
  }
}
