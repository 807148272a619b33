// Takes the package's own names out of a result again, so that they can be chosen afresh. Only
// those stay whose work has to keep its turn ahead of one of the user's lets.
import ./checking { naming_flaw }
import ./inlining { Uses, lets_in_turn }
import ./rewriting { Changes, rewrite }
import ./tree { Binder, Label, Tree }

// Harmless values go first, since they may hold the first use of another name.
pub fn without_new_names(take tree: Tree) -> Tree {
  harmless = new_lets(tree).filter(at => tree.nodes[at + 1].behavior == :harmless)
  if not harmless.is_empty() { tree = written_out(tree, harmless) }
  if new_lets(tree).is_empty() { return tree }

  in_turn = lets_in_turn(tree, first_uses(tree)).map(((at, _)) => at)
  if in_turn.is_empty() { tree } else { written_out(tree, in_turn) }
}

fn new_lets(tree: Tree) -> List<Int> {
  List.filled_by(tree.nodes.size, at => at).filter(at => {
    tree.nodes[at].label is :let(binder) and tree.symbols.names[binder] is none
  })
}

// Finds the use of each new name that would come first if they were all written out. Later uses
// only give what that one gave, so the name counts as used once.
fn first_uses(tree: Tree) -> List<Uses> {
  var uses = List.filled(tree.symbols.names.size, Uses.many)
  var values = List<Int?>.filled(uses.size, none), waiting: List<Int> = [0]
  while waiting.pop() is some(at) {
    match tree.nodes[at].label {
      :let(binder) if tree.symbols.names[binder] is none => {
        values[binder] = at + 1
        waiting.push(tree.nodes[at + 1].end)
      }
      :variable(binder) => if values[binder].take() is some(value) {
        uses[binder] = :once(at)
        waiting.push(value)
      }
      :let(_) | :apply(_, _) => for child in reverse tree.children(at) { waiting.push(child) }
    }
  }

  uses
}

fn written_out(tree: Tree, lets: [Int]) -> Tree {
  claim naming_flaw(result, tree) is none

  var changes = Changes {}, values = Map<Binder, Int>()
  for at in lets {
    values[tree.nodes[at].label.first_binder()] = at + 1
    changes.replacements[at] = :node(tree.nodes[at + 1].end)
  }

  for at, node in tree.nodes {
    if node.label is :variable(binder) and values.get(binder) is some(value) {
      changes.replacements[at] = :node(value)
    }
  }

  plain = with_distinct_binders(rewrite(tree, changes, copy tree.symbols))
  if naming_flaw(plain, tree) is some(flaw) { panic("an unnaming failed its check: {flaw}") }
  plain
}

// Gives each later copy of a value its own binders, spelled as the first copy's are.
fn with_distinct_binders(tree: Tree) -> Tree {
  var symbols = tree.symbols, labels = List<Label>()
  var latest = List<Binder?>.filled(symbols.names.size, none)
  for node in tree.nodes {
    count = symbols.name_count(node.label)
    for i in 0..count {
      binder = node.label.first_binder() + i
      latest[binder] = if latest[binder] is none {
        binder
      } else {
        symbols.declare(tree.symbols.names[binder])
      }
    }

    labels.push(match node.label {
      :variable(binder) => :variable(latest[binder] else binder)
      :let(binder) => :let(latest[binder] else binder)
      :apply(operator, first) if count > 0 => :apply(operator, latest[first] else first)
      :apply(_, _) => node.label
    })
  }

  Tree(labels, symbols)
}
