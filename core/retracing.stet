// Checks a cascade, in which work may be a copy only once the copies in it and before it have gone.
// Those inside it don't show in the result, so the check is given every step, and trusts none.
//
// This is kept apart from the pass that finds them, so that one slip can't fool both.
import ./tree { Binder, Tree }

// The name that replaces each node. Some of the nodes may be inside others.
pub type Steps = Map<Int, Binder>

// Terms that each give what a node does, or fail as it does.
data Views {
  untouched: Int,  // With no step taken inside it.
  stepped: Int,    // With the steps taken, and without the aliases that they leave.
  past_lets: Int,  // The same, with each of the user's names as the innermost body of its value.
  // Those two without the lets around them, which are only right if it hasn't failed.
  outcomes: [Int; 2],
  is_name: Bool = false,
}

fn all_alike(term: Int, is_name: Bool) -> Views {
  Views { untouched: term, stepped: term, past_lets: term, outcomes: [term, term], is_name }
}

// Whether each name is in scope at its node, and has been given what that node would give.
pub fn are_sound(tree: Tree, steps: Steps) -> Bool {
  var terms = Terms {}, views = List.filled(tree.nodes.size, all_alike(0, false))
  var of_binders = List.filled_by(tree.symbols.names.size, binder => {
    all_alike(terms.add(:free(binder), []), true)
  })

  for at, node in tree.nodes {
    :apply(_, first) = node.label else continue
    for i in 0..tree.symbols.name_count(node.label) {
      of_binders[first + i] = all_alike(terms.add(:bound(i), [terms.add(:scope(at), [])]), true)
    }
  }

  var values = Map<Binder, Int>()
  for at in tree.finishing_order() {
    parts = tree.children(at).map(child => views[child])
    views[at] = match tree.nodes[at].label {
      _ if tree.nodes[at].behavior == :has_effects => all_alike(terms.add(:effect(at), []), false)
      :variable(binder) => of_binders[binder]
      :let(_) if parts[0].is_name => Views {
        ..parts[1],
        untouched: terms.add(:let, parts.map(part => part.untouched)),
      }
      :let(_) => Views { ..terms.combine(:let, at, parts), outcomes: parts[1].outcomes }
      :apply(operator, _) => terms.combine(:apply(operator), at, parts)
    }

    if steps.get(at) is some(binder) {
      value = values.get(binder) else return false
      if not (tree.nodes[value].end <= at < tree.nodes[value - 1].end) { return false }

      (held, work) = (views[value], views[at])
      known = [held.untouched, held.stepped, held.past_lets, held.outcomes[0], held.outcomes[1]]
      if not known.any(term => [work.untouched, work.stepped, work.past_lets].has(term)) {
        return false
      }

      views[at] = Views { ..of_binders[binder], untouched: work.untouched }
    }

    binder = tree.holder(at) else continue
    values[binder] = at
    given = views[at]
    past_lets = if tree.symbols.names[binder] is none { given.past_lets } else { given.outcomes[1] }
    of_binders[binder] = Views {
      ..all_alike(given.stepped, true),
      past_lets,
      outcomes: [given.stepped, past_lets],
    }
  }

  true
}

// A scope is an operator's node. A template is the part of a term that needs one scope, as a list
// of entries whose parts are positions in that list. Calls then give it the rest, one part at a
// time.
type Sign =
  | free(Binder)
  | scope(Int)
  | bound(Int)
  | effect(Int)
  | let
  | apply(Int)
  | template(Int)
  | call

type Entry = own_scope | parameter(Int) | inner(Sign, List<Int>)

type Terms {
  scopes: Map<(Sign, List<Int>), Int> = Map(),  // The innermost that each term needs, or -1.
  templates: Map<List<Entry>, ()> = Map(),
}

fn Terms.add(edit self, sign: Sign, take parts: List<Int>) -> Int {
  scope = if sign is :scope(at) { at } else { parts.map(part => @scope_of(part)).max() else -1 }
  @scopes.position_or_insert((sign, parts), scope)
}

fn Terms.scope_of(self, term: Int) -> Int { @scopes.value_at(term) }

fn Terms.combine(edit self, sign: Sign, at: Int, parts: [Views]) -> Views {
  untouched = @closed(@add(sign, parts.map(part => part.untouched)), at)
  stepped = @closed(@add(sign, parts.map(part => part.stepped)), at)
  past_lets = @closed(@add(sign, parts.map(part => part.past_lets)), at)
  Views { untouched, stepped, past_lets, outcomes: [stepped, past_lets] }
}

// Returns a term for the same work that doesn't mention this scope, which has to be its innermost.
fn Terms.closed(edit self, term: Int, scope: Int) -> Int {
  if @scope_of(term) != scope { return term }

  var reached = Map.of_pairs([(term, ())]), entries = List<Entry>(), outside = List<Int>()
  while entries.size < reached.size {
    next = reached.key_at(entries.size)
    (sign, parts) = @scopes.key_at(next)
    if @scope_of(next) != scope {
      outside.push(next)
      entries.push(:parameter(0))  // It gets its number below.
    } else if sign is :scope(_) {
      entries.push(:own_scope)
    } else {
      entries.push(:inner(sign, parts.map(part => reached.position_or_insert(part, ()))))
    }
  }

  // With the outermost first, no scope has to go through a call that's for another.
  outside.sort_by(part => @scope_of(part))
  for i, part in outside {
    entries[reached.position_or_insert(part, ())] = :parameter(i)
  }

  var called = @add(:template(@templates.position_or_insert(entries, ())), [])
  for part in outside { called = @add(:call, [called, part]) }
  called
}
