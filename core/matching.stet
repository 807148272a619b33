// Matches up two trees that should differ only in their names. The `named` one has some *extra*
// lets, whose binders the `plain` one doesn't declare. Writing out each extra let's value at each
// of its uses has to give the plain tree, with every variable still tied to the same binder.
//
// This checks the passes' results, so it trusts nothing that they worked out.
import ./equating { Terms, find_terms, find_terms_past_lets }
import ./retracing { Steps, are_sound }
import ./tree { Binder, Label, Tree }

pub type Mismatch = declared_twice | out_of_scope | different_work | different_variable

// Returns, for each node of the plain tree, the node of the named tree that it's a copy of.
pub fn find_origins(named: Tree, plain: Tree) -> List<Int> fails Mismatch {
  binder_count = max(named.symbols.names.size, plain.symbols.names.size)
  in_named = declared_binders(named, binder_count)
  in_plain = declared_binders(plain, binder_count)
  is_free = List.filled_by(binder_count, binder => not in_named[binder] and not in_plain[binder])
  check_scopes(named, is_free)

  targets = find_targets(named, in_plain)
  var counterparts = List.filled_by(binder_count, binder => binder)  // In the latest copy.
  var origins = List<Int>(), waiting: List<Int> = [0]
  origins.reserve(plain.nodes.size)
  for node in plain.nodes {
    at = targets[waiting.pop() else panic("operators that match have as many operands")]
    match_labels(named, named.nodes[at].label, node.label, edit counterparts)
    origins.push(at)
    for child in reverse named.children(at) { waiting.push(child) }
  }

  origins
}

// Returns the node that takes each one's place once the extra lets are written out. So a long chain
// of lets or aliases is only followed once, however many copies are made of what holds it.
fn find_targets(named: Tree, in_plain: [Bool]) -> List<Int> {
  var targets = List.filled(named.nodes.size, 0)
  var values = List<Int?>.filled(in_plain.size, none)  // Those of the extra lets.
  for at in named.finishing_order() {
    targets[at] = match named.nodes[at].label {
      :variable(binder) => values[binder] else at
      :let(binder) if not in_plain[binder] => targets[named.nodes[at + 1].end]
      :let(_) | :apply(_, _) => at
    }

    if named.holder(at) is some(binder) and not in_plain[binder] { values[binder] = targets[at] }
  }

  targets
}

// A variable that stands in for a node of the plain tree. `source` is the plain node that its value
// is, if its let is an extra one.
data StandIn { binder: Binder, source: Int?, replaced: Int }

pub data Pairing { first_copies: List<Int?>, stand_ins: List<StandIn> }

// Matches the trees with each extra let's value written out at its first use alone. Any other
// variable may stand in for any node, so the trees only match if `check_stand_ins` agrees.
pub fn pair_up(named: Tree, plain: Tree) -> Pairing fails Mismatch {
  binder_count = max(named.symbols.names.size, plain.symbols.names.size)
  in_named = declared_binders(named, binder_count)
  in_plain = declared_binders(plain, binder_count)
  check_scopes(named, List.filled_by(binder_count, at => not in_named[at] and not in_plain[at]))

  var values = List<Int?>.filled(binder_count, none)  // Those of the extra lets.
  var sources = List<Int?>.filled(binder_count, none)
  var pairing = Pairing { first_copies: List.filled(named.nodes.size, none), stand_ins: [] }
  var waiting: List<Int> = [0], next = 0
  while waiting.pop() is some(at) {
    match named.nodes[at].label {
      :let(binder) if not in_plain[binder] => {
        values[binder] = at + 1
        waiting.push(named.nodes[at + 1].end)
      }
      :variable(binder) if values[binder] is some(value) and sources[binder] is none => {
        sources[binder] = next
        waiting.push(value)
      }
      label if is_same_label(named, label, plain.nodes[next].label) => {
        pairing.first_copies[at] = next
        for child in reverse named.children(at) { waiting.push(child) }
        next += 1
      }
      :variable(binder) if in_named[binder] => {
        pairing.stand_ins.push(StandIn { binder, source: sources[binder], replaced: next })
        next = plain.nodes[next].end
      }
      else => fail Mismatch.different_work
    }
  }

  pairing
}

// An operator's first binder means nothing if it declares none.
fn is_same_label(tree: Tree, label: Label, other: Label) -> Bool {
  if (label, other) is (:apply(a, _), :apply(b, _)) and tree.symbols.name_count(label) == 0 {
    return a == b
  }

  label == other
}

// Each has to give what the node that it replaces did, by some way of reading lets, or else be one
// of these steps.
pub fn Pairing.check_stand_ins(self, plain: Tree, steps: Steps) fails Mismatch {
  var doubtful = @stand_ins
  if not steps.is_empty() {
    if not are_sound(plain, steps) { fail Mismatch.different_work }
    doubtful.retain(each => steps.get(each.replaced) != each.binder)
  }

  for skips_lets in [false, true] {
    if doubtful.is_empty() { return }
    terms = find_terms(plain, skips_lets)
    doubtful.retain(each => {
      term = terms.of_nodes[each.replaced]
      each.term(terms) != term and terms.also_held.get(each.binder) != term
    })
  }

  if doubtful.is_empty() { return }
  terms = find_terms_past_lets(plain)
  if doubtful.any(each => each.term(terms) != terms.of_nodes[each.replaced]) {
    fail Mismatch.different_work
  }
}

fn StandIn.term(self, terms: Terms) -> Int {
  if @source is some(source) { terms.of_nodes[source] } else { terms.of_binders[@binder] }
}

// Two copies of one value declare different binders, so this notes which stand for which.
fn match_labels(named: Tree, label: Label, other: Label, edit counterparts: [Binder]) {
  match (label, other) {
    (:variable(a), :variable(b)) => if counterparts[a] != b { fail Mismatch.different_variable }
    (:let(a), :let(b)) => counterparts[a] = b
    (:apply(operator, a), :apply(other_operator, b))
      if operator == other_operator => for i in 0..named.symbols.name_count(label) {
        counterparts[a + i] = b + i
      }
    else => fail Mismatch.different_work
  }
}

fn declared_binders(tree: Tree, binder_count: Size) -> List<Bool> {
  var is_declared = List.filled(binder_count, false)
  for node in tree.nodes {
    for i in 0..tree.symbols.name_count(node.label) {
      binder = node.label.first_binder() + i
      if is_declared[binder] { fail Mismatch.declared_twice }
      is_declared[binder] = true
    }
  }

  is_declared
}

fn check_scopes(tree: Tree, is_free: [Bool]) {
  var scope_ends = List.filled(is_free.size, 0)
  for at, node in tree.nodes {
    for binder in tree.binders_entering(at) { scope_ends[binder] = tree.scope_end(at) }
    if node.label is :variable(binder) and not is_free[binder] and scope_ends[binder] <= at {
      fail Mismatch.out_of_scope
    }
  }
}
