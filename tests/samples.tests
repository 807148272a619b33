// Random expressions that are full of repeats, and of lookalikes under different binders.
import random
import ../subexpr { Expr }
import ./language { Op, describe }
import ./measuring { count_nodes, count_uses }

// The name costs that a random test tries.
pub type NameCost = u32 where it <= 12

// There are few names, so binders often hide each other, and two are like the package's own.
const names: List<Text> = ["x", "y", "t1", "x_1"]

// Each operator with its numbers of names and operands. These ones leave work free to move.
const plain_signatures: List<(Op, Int, Int)> = [
  (:add, 0, 2),
  (:multiply, 0, 2),
  (:list, 0, 3),
  (:list, 0, 5),
  (:heavy, 0, 1),
  (:free, 0, 1),
  (:divide, 0, 2),
  (:root, 0, 1),
  (:narrow, 0, 1),
  (:rate, 0, 0),
]

const signatures: List<(Op, Int, Int)> = plain_signatures + [
  (:print, 0, 1),
  (:tick, 0, 0),
  (:choose, 0, 3),
  (:rescue, 0, 2),
  (:sum, 1, 2),
  (:pair, 2, 2),
  (:switch, 2, 3),
  (:until, 1, 3),
  (:log, 0, 2),
  (:handle, 1, 2),
  (:swap, 2, 2),
  (:lambda, 1, 1),
]

// Builds each expression from earlier ones. A sample draws on only some of the operators, since
// one with all of them has effects and conditions everywhere, and little in it can move.
pub fn sample(seed: Int, max_size: Int) -> Expr<Op> {
  var rng = random.new(seed)
  var chosen = rng.sample(signatures, rng.between(2, 7)) + rng.sample(plain_signatures, 2)
  if chosen.any(signature => signature.0 == :lambda) { chosen.push((:call, 0, 2)) }
  let_chance = rng.float() * 0.5

  var pool: List<(Expr<Op>, Int)> = names.map(name => (Expr<Op>.variable(name), 1))
  pool.push((:apply(:number(2), [], []), 1))
  for _ in 0..rng.between(3, max(30, max_size / 3)) {
    (op, name_count, arity) = chosen[rng.below(chosen.size)]
    is_let = rng.chance(let_chance)
    parts = List.filled_by(if is_let { 2 } else { arity }, _ => pool[rng.below(pool.size)])
    size = 1 + parts.sum(part => part.1)
    if size > max_size { continue }

    expr: Expr<Op> = if is_let {
      :let(names[rng.below(names.size)], parts[0].0, parts[1].0)
    } else {
      bound = List.filled_by(name_count, _ => names[rng.below(names.size)])
      :apply(op, bound, parts.map(part => part.0))
    }

    pool.push((expr, size))
  }

  largest = pool.max_by(entry => entry.1) else panic("the pool starts with leaves")
  largest.0
}

// Builds a formula of many terms, most of which can fail and occur several times. Names then have
// to pass each other again and again, which they seldom do in a plain sample.
pub fn formula(seed: Int, term_count: Int) -> Expr<Op> {
  var rng = random.new(seed)
  chosen = rng.sample(signatures, 3)
  hindrance = rng.float() * 0.3
  let_chance = rng.float() * 0.5

  var terms = List<Expr<Op>>()
  for n in 0..rng.between(2, term_count) {
    (op, _, arity) = plain_signatures[rng.between(4, plain_signatures.size - 1)]
    terms.push(:apply(op, [], List.filled_by(arity, _ => term_operand(terms, n, edit rng))))
  }

  // Neighbors are joined until only one is left.
  var parts = List.filled_by(term_count, _ => terms[rng.below(terms.size)])
  while parts.size > 1 {
    (op, name_count, arity) = if rng.chance(hindrance) {
      chosen[rng.below(chosen.size)]
    } else {
      (Op.list, 0, rng.between(2, min(parts.size, 5)))
    }

    if arity > parts.size { continue }
    at = rng.between(0, parts.size - arity)
    bound = List.filled_by(name_count, _ => names[rng.below(names.size)])
    var joined = Expr.apply(op, bound, copy parts[at..at + arity])
    if rng.chance(let_chance) {
      joined = :let(names[rng.below(names.size)], :variable("z"), joined)
    }

    parts.remove_range(at, at + arity)
    parts.insert(at, joined)
  }

  parts[0]
}

fn term_operand(earlier: [Expr<Op>], n: Int, edit rng: random.Rng) -> Expr<Op> {
  if n > 0 and rng.chance(0.2) { return earlier[rng.below(n)] }
  if rng.chance(0.5) { :variable(names[rng.below(names.size)]) } else { :apply(:number(n), [], []) }
}

// Builds a few columns out of terms that are layers around one piece of cheap work that can fail.
// So names take over each other's uses and parts, and their lets are in different columns.
pub fn layered(seed: Int) -> Expr<Op> {
  var rng = random.new(seed)
  layers: List<Op> = [:heavy, :heavy, :heavy, :add, :free, :root, :narrow, :rescue]
  var terms: List<Expr<Op>> = [:apply(:rate, [], [])]
  for _ in 0..rng.between(2, 4) {
    (op, inner) = (layers[rng.below(layers.size)], terms[rng.below(terms.size)])
    terms.push(:apply(op, [], if op is :add | :rescue { [inner, :variable("x")] } else { [inner] }))
  }

  columns = List.filled_by(rng.between(2, 4), n => {
    if rng.chance(0.3) {
      return Expr.apply(Op.narrow, [], [:apply(:number(n), [], [])])
    }

    var parts = List.filled(rng.below(2), terms[if rng.chance(0.7) { 0 } else { 1 }])
    parts.grow_by(rng.between(1, 3), terms[rng.between(1, terms.size - 1)])
    :apply(:list, [], parts)
  })

  :apply(:list, [], columns)
}

// Builds columns out of layers around a little work that can fail, with effects among them and
// lets for some of the layers. So a let has to pass other work, and new names then cut into both.
pub fn layered_with_lets(seed: Int) -> Expr<Op> {
  var rng = random.new(seed)
  layers: List<Op> = [:heavy, :heavy, :add, :free, :root, :narrow]
  risks: List<Op> = [:root, :divide, :narrow]
  var terms = List.filled_by(rng.between(1, 2), n => {
    Expr.apply(risks[rng.below(risks.size)], [], [:apply(:number(n), [], [])])
  })

  for _ in 0..rng.between(1, 3) {
    terms.push(:apply(layers[rng.below(layers.size)], [], [terms[rng.below(terms.size)]]))
  }

  :apply(:list, [], List.filled_by(rng.between(3, 6), _ => layered_column(terms, 2, edit rng)))
}

fn layered_column(terms: [Expr<Op>], depth: Int, edit rng: random.Rng) -> Expr<Op> {
  term = terms[rng.below(terms.size)]
  match rng.below(if depth == 0 { 4 } else { 8 }) {
    0 | 1 => term
    2 => :apply(:print, [], [term])
    3 => :apply(:tick, [], [])
    4 => {
      parts = List.filled_by(rng.between(2, 4), _ => layered_column(terms, depth - 1, edit rng))
      :apply(:list, [], parts)
    }
    else => {
      value = if rng.chance(0.7) { term } else { layered_column(terms, depth - 1, edit rng) }
      body = layered_column(terms, depth - 1, edit rng)
      :let("v{depth}", value, :apply(:add, [], [:variable("v{depth}"), body]))
    }
  }
}

pub fn layered_reports(seed: u16) -> List<Expr<Op>> {
  List.filled_by(40, i => layered_with_lets(Int(seed) * 40 + i))
}

pub fn samples(seed: u16) -> List<Expr<Op>> {
  first = Int(seed) * 20
  List.filled_by(20, i => sample(first + i, 80))
    + List.filled_by(10, i => formula(first + i, 5 + 2 * i))
}

// A piece of work, whose operands are earlier terms. The first few terms are just variables.
data Term { op: Op, bound: List<Text>, operands: List<Int> }

type Generator {
  rng: random.Rng,
  terms: List<Term>,
  let_chance: F64,
  scope: List<(Text, Int)> = [],
}

// Builds a few columns out of the same terms, as a generator would that gives each column lets of
// its own. A term that has a name is sometimes written out all the same.
pub fn report(seed: Int) -> Expr<Op> {
  var rng = random.new(seed)
  chosen = rng.sample(signatures, rng.between(0, 3)) + rng.sample(plain_signatures, 3)
  var terms = List.filled(3, Term { op: :number(1), bound: [], operands: [] })
  for _ in 0..rng.between(3, 8) {
    (op, name_count, arity) = chosen[rng.below(chosen.size)]
    bound = List.filled_by(name_count, _ => names[rng.below(names.size)])
    operands = List.filled_by(min(arity, 3), _ => rng.below(terms.size))
    terms.push(Term { op, bound, operands })
  }

  var generator = Generator { let_chance: 0.1 + rng.float() * 0.4, terms, rng }
  columns =
    List.filled_by(generator.rng.between(2, 5), _ => generator.rng.between(3, terms.size - 1))
  generator.terms.push(Term { op: :list, bound: [], operands: columns })
  generator.write(terms.size, 5)
}

fn Generator.write(edit self, id: Int, depth: Int) -> Expr<Op> {
  term = @terms[id]
  if depth > 0 and @rng.chance(@let_chance) {
    var held = if @rng.chance(0.2) { @rng.below(@terms.size - 1) } else { min(id, @terms.size - 2) }
    while @rng.chance(0.6) and @rng.choice(@terms[held].operands) is some(part) { held = part }
    name = if @rng.chance(0.2) { names[@rng.below(names.size)] } else { "v{@rng.below(20)}" }
    value = @write(held, depth / 2)
    @scope.push((name, held))
    body = @write(id, depth - 1)
    _ = @scope.pop()
    return :let(name, value, body)
  }

  if @scope.last_where(entry => entry.1 == id) is some(entry) and @rng.chance(0.8) {
    return :variable(entry.0)
  }

  if id < 2 { return :variable(names[id]) }
  :apply(term.op, term.bound, term.operands.map(operand => @write(operand, depth - 1)))
}

pub fn reports(seed: u16) -> List<Expr<Op>> {
  List.filled_by(20, i => report(Int(seed) * 20 + i)).filter(expr => count_nodes(expr) <= 150)
}

// These have up to about a thousand nodes, which is too many for the slower tests.
pub fn large_samples(seed: u16) -> List<Expr<Op>> { [sample(seed, 1000), formula(seed, 300)] }

// Gives some of the operands names that are used once, with the lets in any order. Few of the lets
// in a plain sample are like that.
pub fn with_needless_names(expr: Expr<Op>, edit rng: random.Rng) -> Expr<Op> {
  :apply(op, bound, operands) = expr else return expr
  var parts = List<Expr<Op>>(), lets = List<(Text, Expr<Op>)>()
  for slot, operand in operands {
    part = with_needless_names(operand, edit rng)
    if rng.chance(0.5) {
      lets.push(("v{slot}", part))
      parts.push(:variable("v{slot}"))
    } else {
      parts.push(part)
    }
  }

  if rng.chance(0.3) { rng.shuffle(edit lets) }
  var whole: Expr<Op> = :apply(op, bound, parts)
  for (name, value) in reverse lets { whole = :let(name, value, whole) }
  whole
}

// Gives every operand that's sure to run a name, with all of the lets at the top in the order of
// evaluation. With `swap_chance`, a let changes places with the one before, if it doesn't use that.
pub fn flattened(expr: Expr<Op>, swap_chance: F64, edit rng: random.Rng) -> Expr<Op> {
  var lets = List<(Text, Expr<Op>)>()
  var whole = name_operands(expr, edit lets)
  for i in 1..lets.size {
    if rng.chance(swap_chance) and count_uses(lets[i].1, lets[i - 1].0) == 0 { lets.swap(i - 1, i) }
  }

  for (name, value) in reverse lets { whole = :let(name, value, whole) }
  whole
}

fn name_operands(expr: Expr<Op>, edit lets: List<(Text, Expr<Op>)>) -> Expr<Op> {
  :apply(op, bound, operands) = expr else return expr
  if not describe(op).operands.is_empty() { return expr }

  var parts = List<Expr<Op>>()
  for operand in operands {
    value = name_operands(operand, edit lets)
    name = "v{lets.size}"
    lets.push((name, value))
    parts.push(:variable(name))
  }

  :apply(op, bound, parts)
}

// Builds an expression whose lets often have values that are trivial, or nearly so. No two of its
// binders are spelled alike.
fn with_small_values(seed: Int) -> Expr<Op> {
  var rng = random.new(seed)
  small_part("v", ["x", "y"], 7, edit rng)
}

// `path` tells this part from every other, and so gives its binders their names.
fn small_part(path: Str, scope: List<Text>, depth: Int, edit rng: random.Rng) -> Expr<Op> {
  if depth <= 0 {
    if rng.chance(0.2) { return :apply(:number(rng.below(3)), [], []) }
    return :variable(scope[scope.size - 1 - rng.below(min(scope.size, 4))])
  }

  if rng.chance(0.5) {
    value = small_part("{path}v", scope, rng.below(min(depth, 4)), edit rng)
    return :let(path, value, small_part("{path}b", scope + [path], depth - 1, edit rng))
  }

  (op, name_count, arity) = if rng.chance(0.6) {
    (Op.free, 0, rng.between(1, 3))
  } else {
    signatures[rng.below(signatures.size)]
  }

  bound = List.filled_by(name_count, i => "{path}_{i}")
  listed = describe(op).operands
  operands = List.filled_by(arity, slot => {
    binds = (listed.get(slot) else listed.last())?.binds else []
    small_part("{path}{slot}", scope + binds.map(i => bound[i]), depth - 2, edit rng)
  })

  :apply(op, bound, operands)
}

pub fn small_values(seed: u16) -> List<Expr<Op>> {
  List.filled_by(20, i => with_small_values(Int(seed) * 20 + i))
}
