// Tells the check which work is the same once each let's name is read as its value. The passes have
// their own way to find that out, and the two are kept apart so that one slip can't fool both.
import ./tree { Binder, Tree }

// Suppose that a node has given a value, and that the operators' names which it needs are in scope
// at another with the same number. Then that one gives the same value, and doesn't fail.
pub data Terms {
  of_nodes: List<Int>,
  of_binders: List<Int>,
  // A name whose value is a let is read as that let or as its body. This has the other of the two.
  also_held: Map<Binder, Int> = Map(),
  is_done: List<Bool> = [],  // Whether each node's term has given a value by then, if that's asked.
}

// An operator that binds names has a rank above that of any such operator inside it, so a rank is
// enough to tell which of the operators around a variable binds it. An effect is like nothing else.
type Term = free(Int) | bound(Int, Int) | effect(Int) | let(Int, Int) | apply(Int, Int, List<Int>)

// With `skips_lets`, a let counts as its body wherever it can't fail: in the value of one of the
// user's names, or if its own value is one that a let around it has worked out.
pub fn find_terms(tree: Tree, skips_lets: Bool) -> Terms {
  order = tree.finishing_order()
  ranks = find_ranks(tree, order, counts_lets: true)
  var numbers = Map<Term, ()>(), of_binders = number_binders(tree, ranks, edit numbers)
  var of_nodes = List.filled(order.size, 0), is_skipped = List.filled(order.size, false)

  // For each term that a let has worked out, where that let ends.
  var known_until = Map<Int, Int>()
  var also_held = Map<Binder, Int>()
  for at in order {
    node = tree.nodes[at]
    parts = tree.children(at).map(child => of_nodes[child])
    of_nodes[at] = match node.label {
      _ if node.behavior == :has_effects => numbers.position_or_insert(:effect(at), ())
      :variable(binder) => of_binders[binder]
      :apply(operator, _) => numbers.position_or_insert(:apply(operator, ranks[at], parts), ())
      :let(_) if is_skipped[at] => parts[1]
      :let(_) => numbers.position_or_insert(:let(parts[0], parts[1]), ())
    }

    binder = tree.holder(at) else continue
    of_binders[binder] = of_nodes[at]
    if node.behavior == :has_effects { continue }

    var body = at
    is_given = tree.symbols.names[binder] is not none
    while is_given and tree.nodes[body].label is :let(_) { body = tree.nodes[body + 1].end }
    if body != at {
      also_held[binder] = of_nodes[if skips_lets { at } else { body }]
    }

    if not skips_lets { continue }

    of_binders[binder] = of_nodes[body]

    end = tree.nodes[at - 1].end
    is_skipped[at - 1] = (known_until.get(of_nodes[at]) else 0) >= end
    for term in [of_nodes[at], of_nodes[body]] {
      known_until[term] = max(end, known_until.get(term) else 0)
    }
  }

  Terms { of_nodes, of_binders, also_held }
}

// The same, where a let counts as its body if its value is harmless or has been worked out by any
// earlier node. A name counts as what its value comes to without the lets that were sure to run.
pub fn find_terms_past_lets(tree: Tree) -> Terms {
  order = tree.finishing_order()
  ranks = find_ranks(tree, order, counts_lets: false)
  var numbers = Map<Term, ()>(), of_binders = number_binders(tree, ranks, edit numbers)
  var of_nodes = List.filled(order.size, 0), once_done = List.filled(order.size, 0)
  var is_skipped = List.filled(order.size, false), is_done = List.filled(order.size, false)

  // The terms that have given values by now, each with the first node that did. Those that were
  // worked out in an operand that stands apart are forgotten at its end.
  var done = Map<Int, Int>(), latest_last = List<Int>()
  for at in order {
    node = tree.nodes[at]
    children = tree.children(at)
    (of_nodes[at], once_done[at]) = match node.label {
      _ if node.behavior == :has_effects => {
        term = numbers.position_or_insert(:effect(at), ())
        (term, term)
      }
      :variable(binder) => (of_binders[binder], of_binders[binder])
      :let(_) if is_skipped[at] => (of_nodes[children[1]], once_done[children[1]])
      :let(_) => {
        term = Term.let(of_nodes[children[0]], of_nodes[children[1]])
        (numbers.position_or_insert(term, ()), once_done[children[1]])
      }
      :apply(operator, _) => {
        rank = if tree.symbols.name_count(node.label) == 0 { 0 } else { ranks[at] }
        parts = children.map(child => of_nodes[child])
        done_parts = children.map(child => {
          if stands_apart(tree, child) { of_nodes[child] } else { once_done[child] }
        })

        whole = numbers.position_or_insert(:apply(operator, rank, parts), ())
        (whole, numbers.position_or_insert(:apply(operator, rank, done_parts), ()))
      }
    }

    is_done[at] = (done.get(of_nodes[at]) else at) < at
    if tree.holder(at) is some(binder) {
      of_binders[binder] = once_done[at]
      is_skipped[at - 1] = node.behavior == :harmless or is_done[at]
    }

    for term in [of_nodes[at], once_done[at]] {
      if done.has(term) { continue }
      done[term] = at
      latest_last.push(term)
    }

    if at == 0 or not stands_apart(tree, at) { continue }
    while latest_last.last() is some(term) and done[term] >= at {
      _ = done.swap_remove(term)
      _ = latest_last.pop()
    }
  }

  Terms { of_nodes, of_binders, is_done }
}

// Whether an operand may not run, or sees names that its operator binds.
fn stands_apart(tree: Tree, at: Int) -> Bool {
  node = tree.nodes[at]
  label = tree.nodes[node.parent].label
  node.region == at
    or (label is :apply(_, _) and not tree.symbols.operand(label, node.slot).binds.is_empty())
}

// Each let's binder gets its own term later.
fn number_binders(tree: Tree, ranks: [Int], edit numbers: Map<Term, ()>) -> List<Int> {
  var of_binders = List.filled_by(tree.symbols.names.size, binder => {
    numbers.position_or_insert(:free(binder), ())
  })

  for at, node in tree.nodes {
    :apply(_, first) = node.label else continue
    for i in 0..tree.symbols.name_count(node.label) {
      of_binders[first + i] = numbers.position_or_insert(:bound(ranks[at], i), ())
    }
  }

  of_binders
}

// `counts_lets` says whether the lets in a name's value add to the rank of that name.
fn find_ranks(tree: Tree, order: [Int], counts_lets: Bool) -> List<Int> {
  var ranks = List.filled(order.size, 0), of_binders = List.filled(tree.symbols.names.size, 0)
  var of_names = List.filled(order.size, 0)  // The rank that a name for each node would have.
  for at in order {
    node = tree.nodes[at]
    match node.label {
      :variable(binder) => (ranks[at], of_names[at]) = (of_binders[binder], of_binders[binder])
      :apply(_, _) => if tree.symbols.name_count(node.label) > 0 {
        (ranks[at], of_names[at]) = (ranks[at] + 1, of_names[at] + 1)
      }
      :let(_) => {}
    }

    if tree.holder(at) is some(binder) { of_binders[binder] = of_names[at] }
    ranks[node.parent] = max(ranks[node.parent], ranks[at])
    if counts_lets or tree.holder(at) is none {
      of_names[node.parent] = max(of_names[node.parent], of_names[at])
    }
  }

  ranks
}
