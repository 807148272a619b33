import random
import ../subexpr { Expr }
import ../tests/language { Op, describe, parse }
import ./classes_as_written { find_meanings }
import ./reading { read_expr }
import ./tree { Tree }
import ./tree_facts { find_owners }

// Numbers each node of a tree that has no lets.
fn numbers_of(tree: Tree) -> List<Int> {
  owners = find_owners(tree)
  var numbering = Numbering(), numbers = List.filled(tree.nodes.size, 0)
  for at in tree.finishing_order() {
    numbers[at] = match tree.nodes[at].label {
      :variable(binder) if owners[binder] is some(owner) =>
        numbering.number(:bound(owner, binder - tree.nodes[owner].label.first_binder()))
      :variable(binder) => numbering.number(:free(binder))
      :apply(operator, _) => {
        work = numbering.number(:apply(operator), tree.children(at).map(child => numbers[child]))
        numbering.bind(at, work)
      }
      :let(_) => panic("the tree has no lets")
    }
  }

  numbers
}

fn are_alike(one: Str, other: Str) -> Bool {
  tree = read_expr(parse("(list {one} {other})"), describe).tree
  numbers = numbers_of(tree)
  numbers[1] == numbers[tree.nodes[1].end]
}

test are_alike {
  "(sum [i] n (+ i x))", "(sum [j] n (+ j x))"                             => true
  "(sum [i] n (+ i x))", "(sum [j] n (+ x j))"                             => false
  "(pair [a b] x a)", "(pair [a b] x b)"                                   => false
  "(sum [i] n (sum [j] n (+ i j)))", "(sum [j] n (sum [i] n (+ j i)))"     => true
  "(sum [i] n (sum [j] n (f i n j)))", "(sum [i] n (sum [j] n (f n i j)))" => false
}

// It has few operators and names, so that many of its parts are alike or nearly so.
fn nested_binders(depth: Int, edit rng: random.Rng) -> Expr<Op> {
  names: List<Text> = ["i", "j", "k"]
  (first, second) = (names[rng.below(3)], names[rng.below(3)])
  if depth == 0 { return :variable(first) }

  parts =
    List.filled_by(2, _ => nested_binders(if rng.chance(0.8) { depth - 1 } else { 0 }, edit rng))
  match rng.below(4) {
    0 => :apply(:add, [], parts)
    1 => :apply(:pair, [first, second], parts)
    else => :apply(:lambda, [first], [parts[0]])
  }
}

test "two pieces get the same number exactly if they mean the same" (seed: u16) {
  var rng = random.new(seed)
  columns = List.filled_by(300, _ => nested_binders(rng.between(2, 5), edit rng))

  // They're all in one operand, since find_meanings tells an operator's operands apart.
  whole = Expr.apply(Op.pair, ["i", "j"], [:variable("x"), :apply(:list, [], columns)])
  tree = read_expr(whole, describe).tree
  (numbers, classes) = (numbers_of(tree), find_meanings(tree).classes)
  pairs = Set.of(List.filled_by(numbers.size, at => (numbers[at], classes[at])))
  expect pairs.size == Set.of(numbers).size and pairs.size == Set.of(classes).size
}
