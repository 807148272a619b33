// Judges the names in a result of name_repeats, from nothing but how that result is written.
import ../core/checking { naming_flaw }
import ../core/reading { read_expr }
import ../core/rewriting { Changes, rewrite }
import ../core/tree { Binder, Tree }
import ./language { describe, parse }

// No sample has a name that starts like this.
pub const new_prefix = "new"

// A new let. Its value runs from `at + 1` up to `ready`, and `due` is the use that stands for the
// first copy of that value.
data NewName { at: Int, binder: Binder, ready: Int, due: Int, saving: Int, is_harmless: Bool }

// Whether each new name pays or makes way for one that does, and together they pay too. The copies
// that one of the user's lets has removed don't show in the result, so with `reuses_names` it's
// enough for a name that such a let has passed it.
pub fn names_pay(result: Tree, name_cost: Int, reuses_names: Bool = false) -> Bool {
  names = new_names(result)
  payers = names.filter(name => name.saving > 0 and name.saving >= name_cost)
  others = names.filter(name => not payers.has(name))
  passed = if reuses_names { passed_by_lets(result, names) } else { [] }
  owing = others.filter(name => not passed.has(name))
  (payers + owing).sum(name => name.saving - name_cost) >= 0
    and owing.all(name => payers.any(payer => makes_way(result, name, payer, others)))
}

// Whether each new name pays for itself, so that none is there only to make way.
pub fn names_pay_alone(result: Tree, name_cost: Int) -> Bool {
  new_names(result).all(name => name.saving > 0 and name.saving >= name_cost)
}

// Whether some new name doesn't pay, and its work would keep its turn if it were written out. That
// leaves aside one whose first copy has been passed by a new name which holds a later copy.
pub fn has_idle_name(result: Tree, name_cost: Int) -> Bool {
  names = new_names(result)
  names.any(name => {
    if name.saving > 0 and name.saving >= name_cost { return false }
    if name.is_harmless { return true }

    uses = List
      .filled_by(result.nodes.size, at => at)
      .filter(at => { result.nodes[at].label == :variable(name.binder) })

    first = uses.first() else return true
    if uses.size > 1 and names.any(other => name.at < other.at < first < other.ready) {
      return false
    }

    // The later uses become free variables, since they only give what the first one gave.
    var changes = Changes {}, symbols = result.symbols
    for use in uses[1..] {
      changes.replacements[use] = :variable(symbols.declare("later"))
    }

    once = rewrite(result, changes, symbols)
    changes.replacements[name.at] = :node(name.ready)
    changes.replacements[first] = :node(name.at + 1)
    naming_flaw(rewrite(result, changes, symbols), once) is none
  })
}

// Returns the names whose work was due after one of the user's lets that would hold work that isn't
// harmless, if the new names were written out. That includes those ahead of such a name.
fn passed_by_lets(tree: Tree, names: [NewName]) -> List<NewName> {
  var passed = List<NewName>()
  for name in reverse names {
    if name.is_harmless { continue }
    due = latest_due(tree, name)
    for at in name.ready..due {
      if tree.nodes[at].label is not :let(_) or due < tree.nodes[at + 1].end { continue }
      is_mine = not names.any(other => other.at == at)
      if passed.any(other => other.at == at) or (is_mine and holds_risk(tree, at + 1, names)) {
        passed.push(name)
        break
      }
    }
  }

  passed
}

fn holds_risk(tree: Tree, top: Int, names: [NewName]) -> Bool {
  tree.nodes[top].behavior != :harmless or tree.nodes[top..tree.nodes[top].end].any(node => {
    names.any(name => node.label == :variable(name.binder) and holds_risk(tree, name.at + 1, names))
  })
}

// A let that has moved may have taken a later use of the name ahead of the first. So this returns
// the first use that's in no let's value, or else the last of all.
fn latest_due(tree: Tree, name: NewName) -> Int {
  var at = name.ready
  while at < tree.nodes[name.at].end {
    if tree.nodes[at].label == :variable(name.binder) { return at }
    at = if tree.nodes[at].label is :let(_) { tree.nodes[at + 1].end } else { at + 1 }
  }

  tree.nodes.find_last_where(node => node.label == :variable(name.binder)) else name.due
}

// The payer runs before the name's work was due, and could fail if only the payers had names.
fn makes_way(tree: Tree, name: NewName, payer: NewName, others: [NewName]) -> Bool {
  if name.is_harmless or payer.at < name.ready or name.due < payer.ready { return false }
  not payer.is_harmless or others.any(other => {
    tree.nodes[payer.at..payer.ready].any(node => node.label == :variable(other.binder))
  })
}

fn new_names(tree: Tree) -> List<NewName> {
  var lets = Map<Binder, Int>()
  for at, node in tree.nodes {
    :let(binder) = node.label else continue
    if tree.symbols.names[binder] is some(name) and name.starts_with(new_prefix) {
      lets[binder] = at
    }
  }

  var dues = Map<Binder, Int>()
  find_dues(tree, 0, lets, edit dues)
  lets.map((binder, at) => {
    value = tree.nodes[at + 1]
    cost = tree.nodes[at + 1..value.end].sum(node => tree.symbols.cost(node.label))
    saving = (tree.nodes.count(node => node.label == :variable(binder)) - 1) * cost
    is_harmless = value.behavior == :harmless
    NewName { at, binder, ready: value.end, due: dues[binder], saving, is_harmless }
  })
}

// Goes through the nodes in the order that they'd have with the new names written out.
fn find_dues(tree: Tree, at: Int, lets: Map<Binder, Int>, edit dues: Map<Binder, Int>) {
  match tree.nodes[at].label {
    :let(binder) if lets.has(binder) => find_dues(tree, tree.nodes[at + 1].end, lets, edit dues)
    :variable(binder) => if lets.has(binder) and not dues.has(binder) {
      dues[binder] = at
      find_dues(tree, lets[binder] + 1, lets, edit dues)
    }
    :let(_) | :apply(_, _) => for child in tree.children(at) {
      find_dues(tree, child, lets, edit dues)
    }
  }
}

fn pays(text: Str, name_cost: Int) -> Bool {
  names_pay(read_expr(parse(text), describe).tree, name_cost)
}

test "a name that doesn't pay would be noticed" {
  sums = "(let new1 (heavy x) (let new2 (+ new1 1) (list new2 new2 new1)))"
  expect pays(sums, 1) and not pays(sums, 2)
  expect not pays("(let new1 (f x) (list new1 new1))", 0)
  expect pays("(let mine (f x) mine)", 1)

  way = "(let new1 (/ a b) (let new2 (root x)"
  expect pays("{way} (list new1 new2 new2)))", 5) and not pays("{way} (list new1 new2 new2)))", 6)
  expect not pays("(let new1 (/ a b) (list new1 (let new2 (root x) (+ new2 new2))))", 1)
  expect not pays("(let new1 (/ a b) (let new2 (heavy x) (list new1 new2 new2)))", 1)
  expect not pays("(let new1 (+ a b) (let new2 (root x) (list new1 new2 new2)))", 1)
}

test "so would one that makes way for none of my lets" {
  for (body, is_passed) in [
    ("(let r (root x) (list new1 r))", true),
    ("(list new1 (let r (root x) r))", false),
    ("(let r (heavy x) (list new1 r))", false),
  ] {
    tree = read_expr(parse("(let new1 (/ a b) {body})"), describe).tree
    expect names_pay(tree, 1, reuses_names: true) == is_passed
  }
}

test "so would one whose work needn't keep its turn" {
  for (body, is_idle) in [
    ("(let r (root x) (list new1 r))", false),
    ("(list (root x) new1)", false),
    ("(if c new1 0)", false),
    ("(let r (heavy x) (list new1 r))", true),
    ("(let r (heavy new1) (list new1 r))", true),
    ("(let new2 (heavy new1) (list new1 new2 new2))", false),
  ] {
    tree = read_expr(parse("(let new1 (narrow y) {body})"), describe).tree
    expect has_idle_name(tree, 1) == is_idle
  }
}
