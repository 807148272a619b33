// The form that every pass works on: a list of nodes, each followed by its operands in order.
//
// A node is known by its position. So a subtree is a range, the root is 0, and of two nodes on one
// path from the root, the deeper has the larger number. No pass has to recurse, however deep the
// expression is.
import ../subexpr { Behavior, Operand }

// Variables refer to binders by number and not by name, so moving them can't cause a capture. A
// free variable has a binder too, which no node declares.
pub type Binder = Int

pub type Label =
  | variable(Binder)
  | let(Binder)
  // A position in `Symbols.operators`, and the first of the consecutive binders that it declares.
  | apply(Int, Binder)

// One of the user's operators, with a fixed number of names and operands.
pub data Operator {
  behavior: Behavior,
  cost: u32,
  name_count: Size,
  arity: Size,
  // As in a Description, the last of these also stands for any further operands. Those form one
  // scope, so that many names and many operands don't multiply.
  operands: List<Operand>,
}

pub fn operand_at(operands: [Operand], slot: Int) -> read Operand {
  operands[min(slot, operands.size - 1)]
}

// What labels refer to. Each binder has a name, which is none if the package made that binder.
pub data Symbols { operators: List<Operator> = [], names: List<Text?> = [] }

pub data Node {
  label: Label,
  parent: Int,         // The root is its own parent.
  slot: Int,           // Which of its parent's operands this is.
  end: Int,            // The position just after its subtree.
  behavior: Behavior,  // The worst in its whole subtree.
  // The innermost operand around it that might not run, or the root. It may be the node itself.
  region: Int,
  // The same, for an operand that might run more than once.
  loop_body: Int,
}

pub type Tree { pub readonly nodes: List<Node>, pub readonly symbols: Symbols }
  // However deep a failure or an effect is, every node above it knows.
  claim every at in 1..@nodes.size { 0 <= @nodes[at].parent < at }
  claim every at in 1..@nodes.size {
    covers(@nodes[@nodes[at].parent].behavior, @nodes[at].behavior)
  }
  claim every node in @nodes { covers(node.behavior, @symbols.behavior(node.label)) }
  // The range from a node to its end holds all the nodes below it, and no others.
  claim every at, node in @nodes { at < node.end <= @nodes.size }
  claim every at in 1..@nodes.size { @nodes[at].end <= @nodes[@nodes[at].parent].end }
  claim every at, node in @nodes { stays_below(@nodes, at, node.end) }
  // A node's operands come in order, and it has no more of them than its label says.
  claim every at in 1..@nodes.size {
    follows_siblings(@nodes, @symbols, at, @nodes[at].parent, @nodes[at].slot)
  }
  // Each node knows the innermost condition and the innermost loop around it.
  claim @nodes.is_empty() or (@nodes[0].region == 0 and @nodes[0].loop_body == 0)
  claim every at in 1..@nodes.size { knows_guards(@nodes, @symbols, at) }

// Whether every node after `top` and before `end` is below `top`.
spec fn stays_below(nodes: [Node], top: Int, end: Int) -> Bool {
  every inner in top + 1..end { nodes[inner].parent >= top }
}

// Whether the parent has this slot, and all of its operands before `at` have lower ones.
spec fn follows_siblings(nodes: [Node], symbols: Symbols, at: Int, parent: Int, slot: Int) -> Bool {
  0 <= slot < symbols.arity(nodes[parent].label) and every earlier in 1..at {
    nodes[earlier].parent != parent or nodes[earlier].slot < slot
  }
}

spec fn knows_guards(nodes: [Node], symbols: Symbols, at: Int) -> Bool {
  node = nodes[at]
  parent = nodes[node.parent]
  match symbols.operand(parent.label, node.slot).timing {
    :always => node.region == parent.region and node.loop_body == parent.loop_body
    :conditionally => node.region == at and node.loop_body == parent.loop_body
    :repeatedly => node.region == at and node.loop_body == at
  }
}

// Whether work that's known as `whole` may do all that `part` does.
spec fn covers(whole: Behavior, part: Behavior) -> Bool {
  whole == part or whole == :has_effects or part == :harmless
}

const let_value = Operand { timing: :always }
const let_body = Operand { timing: :always, binds: [0] }

// The labels have to be those of one whole expression, each before its operands'.
pub fn Tree.new(labels: [Label], take symbols: Symbols) -> Tree {
  claim result.nodes.size == labels.size and identical(result.symbols, old symbols)
  claim every at, label in labels { result.nodes[at].label == label }

  var nodes = List<Node>()
  nodes.reserve(labels.size)
  var vacancies = List<(Int, Int)>()  // The parent and slot of each operand that's still to come.
  for at, label in labels {
    invariant nodes.size == at and is_innermost_last(vacancies)
    invariant every vacancy in vacancies { may_fill(nodes, symbols, at, vacancy.0, vacancy.1) }
    invariant every done in 1..at {
      may_fill(nodes, symbols, done, nodes[done].parent, nodes[done].slot)
    }

    var node = Node {
      label,
      parent: 0,
      slot: 0,
      end: at + 1,
      behavior: symbols.behavior(label),
      region: 0,
      loop_body: 0,
    }

    if at > 0 {
      (node.parent, node.slot) = vacancies.pop() else panic("labels follow a whole expression")
      parent = nodes[node.parent]
      timing = symbols.operand(parent.label, node.slot).timing
      node.region = if timing == :always { parent.region } else { at }
      node.loop_body = if timing == :repeatedly { at } else { parent.loop_body }
    }

    nodes.push(node)
    for slot in reverse 0..symbols.arity(label) { vacancies.push((at, slot)) }
  }

  if not vacancies.is_empty() { panic("an operand has no label") }

  for at in reverse 1..nodes.size {
    child = nodes[at]
    edit parent = nodes[child.parent]
    parent.end = max(parent.end, child.end)
    parent.behavior = worse(parent.behavior, child.behavior)
  }

  Tree { nodes, symbols }
}

// Whether the node at this position could be that operand of that parent.
spec fn may_fill(nodes: [Node], symbols: Symbols, at: Int, parent: Int, slot: Int) -> Bool {
  0 <= parent < at
    and stays_below(nodes, parent, at)
    and follows_siblings(nodes, symbols, at, parent, slot)
}

// Whether the deepest parent's vacancies are on top, with its first slot uppermost.
spec fn is_innermost_last(vacancies: [(Int, Int)]) -> Bool {
  every upper in 0..vacancies.size {
    every lower in 0..upper {
      vacancies[lower].0 < vacancies[upper].0
        or (vacancies[lower].0 == vacancies[upper].0 and vacancies[lower].1 > vacancies[upper].1)
    }
  }
}

table worse(a: Behavior, b: Behavior) -> Behavior {
  :has_effects | _            => :has_effects
  _            | :has_effects => :has_effects
  :harmless    | :harmless    => :harmless
  _            | _            => :can_fail
}

pub fn Tree.children(self, at: Int) -> List<Int> {
  var children = List<Int>(), child = at + 1
  while child < @nodes[at].end {
    children.push(child)
    child = @nodes[child].end
  }

  children
}

// Returns every node, each after its operands. So a let's value comes before all uses of its name.
pub fn Tree.finishing_order(self) -> List<Int> {
  var order = List<Int>(), open = List<Int>()
  order.reserve(@nodes.size)
  for at in 0..@nodes.size {
    open.push(at)
    while open.last() is some(last) and @nodes[last].end == at + 1 {
      order.push(last)
      _ = open.pop()
    }
  }

  order
}

// These two take a let's node.
pub fn Tree.value_of(self, let_at: Int) -> Int { let_at + 1 }

pub fn Tree.body_of(self, let_at: Int) -> Int { @nodes[@value_of(let_at)].end }

// Returns the body of the last in a row of lets, or the node itself if it isn't a let.
pub fn Tree.innermost_body(self, top: Int) -> Int {
  var at = top
  while @nodes[at].label is :let(_) { at = @body_of(at) }
  at
}

// Returns the binder of the let whose value this node is, if there is one.
pub fn Tree.holder(self, at: Int) -> Binder? {
  if @nodes.get(at - 1)?.label is some(:let(binder)) { binder } else { none }
}

// Returns the binders that come into scope at this node, which its parent declares. They stay in
// scope until `scope_end`, which may be several operands later.
pub fn Tree.binders_entering(self, at: Int) -> List<Binder> {
  node = @nodes[at]
  label = @nodes[node.parent].label
  if at == 0 or node.slot >= @symbols.scope_count(label) { return [] }
  @symbols.binders_seen(label, node.slot)
}

pub fn Tree.scope_end(self, at: Int) -> Int {
  node = @nodes[at]
  parent = @nodes[node.parent]
  if node.slot < @symbols.scope_count(parent.label) - 1 { node.end } else { parent.end }
}

pub fn Label.first_binder(self) -> Binder {
  match self {
    :variable(_) => panic("a variable declares nothing")
    :let(first) | :apply(_, first) => first
  }
}

pub fn Symbols.binders_seen(self, label: Label, slot: Int) -> List<Binder> {
  @operand(label, slot).binds.map(position => label.first_binder() + position)
}

pub fn Symbols.operand(self, label: Label, slot: Int) -> read Operand {
  match label {
    :variable(_) => panic("a variable has no operands")
    :let(_) => if slot == 0 { let_value } else { let_body }
    :apply(operator, _) => operand_at(@operators[operator].operands, slot)
  }
}

pub fn Symbols.arity(self, label: Label) -> Size {
  match label {
    :variable(_) => 0
    :let(_) => 2
    :apply(operator, _) => @operators[operator].arity
  }
}

// Each operand has a scope of its own, except that the last scope has all that are left.
pub fn Symbols.scope_count(self, label: Label) -> Size {
  if label is :apply(operator, _) { @operators[operator].operands.size } else { @arity(label) }
}

pub fn Symbols.name_count(self, label: Label) -> Size {
  match label {
    :variable(_) => 0
    :let(_) => 1
    :apply(operator, _) => @operators[operator].name_count
  }
}

// Returns what a node does by itself, without its operands.
pub fn Symbols.behavior(self, label: Label) -> Behavior {
  if label is :apply(operator, _) { @operators[operator].behavior } else { :harmless }
}

// Returns what a node costs by itself, without its operands.
pub fn Symbols.cost(self, label: Label) -> Int {
  if label is :apply(operator, _) { @operators[operator].cost } else { 0 }
}

// Whether the package made this binder, in any pass. Otherwise it's one of the user's.
pub fn Symbols.is_new(self, binder: Binder) -> Bool { @names[binder] is none }

// Whether a binder of some later tree was declared after these symbols. That isn't so for every new
// name, since a search may start from a tree that has some already.
pub fn Symbols.predates(self, binder: Binder) -> Bool { binder >= @names.size }

// Adds a binder. One with no name gets a fresh one when the tree is written out.
pub fn Symbols.declare(edit self, take name: Text?) -> Binder {
  @names.push(name)
  @names.size - 1
}
