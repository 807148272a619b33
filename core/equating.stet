// Tells the check which work is the same once each let's name is read as its value. The passes have
// their own way to find that out, and the two are kept apart so that one slip can't fool both.
import ./tree { Tree }

// Suppose that a node has given a value, and that the operators' names which it needs are in scope
// at another with the same number. Then that one gives the same value, and doesn't fail.
pub data Terms { of_nodes: List<Int>, of_binders: List<Int> }

// An operator that binds names has a rank above that of any such operator inside it, so a rank is
// enough to tell which of the operators around a variable binds it. An effect is like nothing else.
type Term = free(Int) | bound(Int, Int) | effect(Int) | let(Int, Int) | apply(Int, Int, List<Int>)

// With `skips_lets`, a let counts as its body wherever it can't fail: in the value of one of the
// user's names, or if its own value is one that a let around it has worked out.
pub fn find_terms(tree: Tree, skips_lets: Bool) -> Terms {
  order = tree.finishing_order()
  ranks = find_ranks(tree, order)
  var numbers = Map<Term, ()>()
  var of_binders = List.filled_by(tree.symbols.names.size, binder => {
    numbers.position_or_insert(:free(binder), ())
  })

  for at, node in tree.nodes {
    :apply(_, first) = node.label else continue
    for i in 0..tree.symbols.name_count(node.label) {
      of_binders[first + i] = numbers.position_or_insert(:bound(ranks[at], i), ())
    }
  }

  var of_nodes = List.filled(order.size, 0), is_skipped = List.filled(order.size, false)

  // For each term that a let has worked out, where that let ends.
  var known_until = Map<Int, Int>()
  for at in order {
    node = tree.nodes[at]
    parts = tree.children(at).map(child => of_nodes[child])
    of_nodes[at] = match node.label {
      _ if node.behavior == :has_effects => numbers.position_or_insert(:effect(at), ())
      :variable(binder) => of_binders[binder]
      :apply(operator, _) => numbers.position_or_insert(:apply(operator, ranks[at], parts), ())
      :let(_) if is_skipped[at] => parts[1]
      :let(_) => numbers.position_or_insert(:let(parts[0], parts[1]), ())
    }

    binder = tree.holder(at) else continue
    of_binders[binder] = of_nodes[at]
    if not skips_lets or node.behavior == :has_effects { continue }

    var body = at
    is_given = tree.symbols.names[binder] is not none
    while is_given and tree.nodes[body].label is :let(_) { body = tree.nodes[body + 1].end }
    of_binders[binder] = of_nodes[body]

    end = tree.nodes[at - 1].end
    is_skipped[at - 1] = (known_until.get(of_nodes[at]) else 0) >= end
    for term in [of_nodes[at], of_nodes[body]] {
      known_until[term] = max(end, known_until.get(term) else 0)
    }
  }

  Terms { of_nodes, of_binders }
}

fn find_ranks(tree: Tree, order: [Int]) -> List<Int> {
  var ranks = List.filled(order.size, 0), of_binders = List.filled(tree.symbols.names.size, 0)
  for at in order {
    node = tree.nodes[at]
    match node.label {
      :variable(binder) => ranks[at] = of_binders[binder]
      :apply(_, _) => if tree.symbols.name_count(node.label) > 0 { ranks[at] += 1 }
      :let(_) => {}
    }

    if tree.holder(at) is some(binder) { of_binders[binder] = ranks[at] }
    ranks[node.parent] = max(ranks[node.parent], ranks[at])
  }

  ranks
}
