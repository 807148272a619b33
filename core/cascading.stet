// Finds every copy of the user's names in one pass, however many others have to go first.
//
// Replacing a copy can leave an alias, and when that goes, the work around it can become a copy. So
// this goes from the inside out, and reads each node as it will be written once all of that is
// done. Then no copy is left for another pass to find.
import ./checking { reuse_flaw }
import ./classes_in_cascade { Head, Numbering }
import ./holders { Holders }
import ./retracing { Steps }
import ./rewriting { Changes, rewrite }
import ./tree { Binder, Tree }
import ./tree_facts { find_owners, written_costs }

// The numbers that a node is known by.
data Forms {
  now: Int,  // As it's written now, so that a large copy isn't lost by the changes inside it.
  then: Int,  // As it will be written.
  bare: Int,  // The same, with each of the user's names read as the innermost body of its value.
  body: (Int, Int),  // Those two for its own innermost body, which is itself unless it's a let.
  is_variable: Bool = false,  // Whether it will be one.
}

fn Forms.new(number: Int) -> Forms {
  Forms { now: number, then: number, bare: number, body: (number, number) }
}

// Returns a step for each copy, including those inside others.
pub fn find_cascade(tree: Tree) -> Steps {
  (owners, costs) = (find_owners(tree), written_costs(tree))
  var numbering = Numbering(), forms = List.filled(tree.nodes.size, Forms(0))
  var names = List.filled(owners.size, Forms(0))  // The forms of each let's name.
  var holders = Holders(), steps = Steps()
  for at in tree.finishing_order() {
    node = tree.nodes[at]
    parts = tree.children(at).map(child => forms[child])
    var own = match node.label {
      _ if node.behavior == :has_effects => Forms(numbering.number(:effect(at)))
      :variable(binder) => match owners[binder] {
        none => Forms(numbering.number(:free(binder)))
        some(owner) if tree.nodes[owner].label is :apply(_, first) =>
          Forms(numbering.number(:bound(owner, binder - first)))
        some(_) => names[binder]
      }
      :let(_) => {
        whole = combined(:let, at, parts, edit numbering)
        if parts[0].is_variable {
          Forms { ..parts[1], now: whole.now }
        } else {
          Forms { ..whole, body: parts[1].body }
        }
      }
      :apply(operator, _) => combined(:apply(operator), at, parts, edit numbering)
    }

    if node.label is :variable(_) { own.is_variable = true }
    if costs[at] > 0 and holder_of(holders, own, at) is some(binder) {
      steps[at] = binder
      own = Forms { ..names[binder], now: own.now, is_variable: true }
    }

    forms[at] = own
    binder = tree.holder(at) else continue
    is_users = not tree.symbols.is_new(binder)
    bare = if is_users { own.body.1 } else { own.bare }
    names[binder] = Forms { now: own.then, then: own.then, bare, body: (own.then, bare) }
    if not is_users { continue }

    for number in [own.now, own.then, own.bare, own.body.0, own.body.1] {
      holders.note(number, tree, node.parent)
    }
  }

  steps
}

fn combined(head: Head, at: Int, parts: [Forms], edit numbering: Numbering) -> Forms {
  now = numbering.bind(at, numbering.number(head, parts.map(part => part.now)))
  then = numbering.bind(at, numbering.number(head, parts.map(part => part.then)))
  bare = numbering.bind(at, numbering.number(head, parts.map(part => part.bare)))
  Forms { now, then, bare, body: (then, bare) }
}

fn holder_of(holders: Holders, forms: Forms, at: Int) -> Binder? {
  for number in [forms.now, forms.then, forms.bare] {
    if holders.name_for(number, at) is some(binder) { return binder }
  }

  none
}

// Returns none if there are no steps. The aliases that they leave are still to be removed.
pub fn with_steps(tree: Tree, steps: Steps) -> Tree? {
  claim if result is some(after) { reuse_flaw(tree, after, steps) is none }

  if steps.is_empty() { return none }
  var changes = Changes {}
  for at, binder in steps { changes.replacements[at] = :variable(binder) }
  after = rewrite(tree, changes, copy tree.symbols)
  if reuse_flaw(tree, after, steps) is some(flaw) { panic("a cascade failed its check: {flaw}") }
  after
}
