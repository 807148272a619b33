// Tries both calls on languages that are made up at random, since a user's operators can be
// described in many more ways than those of the test language are.
import random
import ../core/reading { read_expr }
import ../subexpr { Behavior, Description, Expr, NameMismatch, Operand, Options, Timing }
import ../subexpr { inline_names, name_repeats }
import ./paying { names_pay, new_prefix }

data Op { id: u64, name_count: Size, description: Description }

fn describe(op: Op) -> Description { op.description }

const names: List<Text> = ["x", "y", "t1", "x_1"]

fn pick<T: Copy>(items: [T], edit rng: random.Rng) -> T { items[rng.below(items.size)] }

// An operand may bind any of the names, in any order, and even twice.
fn any_op(id: u64, edit rng: random.Rng) -> Op {
  is_plain = rng.chance(0.5)
  name_count = if is_plain { 0 } else { rng.below(4) }
  var operands = List.filled_by(if is_plain { 0 } else { rng.between(1, 3) }, _ => Operand {
    timing: pick([Timing.always, :always, :conditionally, :repeatedly], edit rng),
  })

  for position in 0..name_count {
    for _ in 0..rng.between(1, 3) {
      slot = rng.below(operands.size)
      operands[slot].binds.insert(rng.between(0, operands[slot].binds.size), position)
    }
  }

  behavior = if rng.chance(0.1) {
    :has_effects
  } else {
    pick([Behavior.harmless, :can_fail], edit rng)
  }

  cost = pick([u32(0), 1, 1, 2, 5, 30], edit rng)
  Op { id, name_count, description: Description { behavior, cost, operands } }
}

// Builds each expression from earlier ones. An operator comes with any number of operands.
fn any_expr(edit rng: random.Rng) -> Expr<Op> {
  ops = List.filled_by(rng.between(2, 8), id => any_op(u64(id), edit rng))
  let_chance = rng.float() * 0.4

  var pool: List<(Expr<Op>, Int)> = names.map(name => (Expr<Op>.variable(name), 1))
  for _ in 0..rng.between(3, 40) {
    op = pick(ops, edit rng)
    is_let = rng.chance(let_chance)
    arity = if is_let { 2 } else { rng.between(0, 5) }
    parts = List.filled_by(arity, _ => pick(pool, edit rng))
    size = 1 + parts.sum(part => part.1)
    if size > 120 { continue }

    expr: Expr<Op> = if is_let {
      :let(pick(names, edit rng), parts[0].0, parts[1].0)
    } else {
      bound = List.filled_by(op.name_count, _ => pick(names, edit rng))
      :apply(op, bound, parts.map(part => part.0))
    }

    pool.push((expr, size))
  }

  largest = pool.max_by(entry => entry.1) else panic("the pool starts with leaves")
  largest.0
}

data Failure { code: u64 }

// Runs an operator in every way that its description allows, as the hashes fall. `turns` has each
// effect, and the first try of each calculation that can fail.
type Machine { world: u64, turns: List<u64> = [], effect_count: u64 = 0 }

fn mix(a: u64, b: u64) -> u64 {
  product = (a *% 0x9e37_79b9_7f4a_7c15 +% b +% 1) *% 0xbf58_476d_1ce4_e5b9
  product ^ (product >> 31)
}

fn Machine.evaluate(edit self, expr: Expr<Op>, scope: List<(Text, u64)>) -> u64 fails Failure {
  match expr {
    :variable(name) => (scope.last_where(entry => entry.0 == name) else panic("it's in scope")).1
    :let(name, value, body) => @evaluate(body, scope + [(name, @evaluate(value, scope))])
    :apply(op, bound, operands) => {
      var value = mix(op.id, u64(operands.size))
      for slot, operand in operands {
        if op.operand(slot).timing != :always { continue }
        value = mix(value, @evaluate(operand, scope + op.bindings(slot, bound, value)))
      }

      value = @act(op, value)
      for slot, operand in reverse operands {
        roll = mix(mix(value, @world), u64(slot))
        run_count = match op.operand(slot).timing {
          :always => 0
          :conditionally => roll % 2
          :repeatedly => roll % 3
        }

        for _ in 0..run_count {
          part = @evaluate(operand, scope + op.bindings(slot, bound, value)) catch e {
            if op.id % 2 == 0 { fail e }
            e.code
          }

          value = @act(op, mix(value, part))
        }
      }

      value
    }
  }
}

fn Op.operand(self, slot: Int) -> Operand {
  listed = @description.operands
  listed.get(slot) else listed.last() else Operand { timing: :always }
}

fn Op.bindings(self, slot: Int, bound: [Text], value: u64) -> List<(Text, u64)> {
  @operand(slot).binds.map(position => (bound[position], mix(value, u64(position))))
}

// In a world with an odd number nothing fails.
fn Machine.act(edit self, op: Op, value: u64) -> u64 fails Failure {
  match op.description.behavior {
    :harmless => return value
    :can_fail => _ = @turns.push_unique(value)
    :has_effects => {
      @turns.push(value)
      @effect_count += 1
    }
  }

  if @world % 2 == 0 and mix(value, @world) % 8 == 0 { fail Failure { code: value } }
  if op.description.behavior == :has_effects { mix(value, @effect_count) } else { value }
}

fn outcome(expr: Expr<Op>, world: u64) -> (Bool, u64, List<u64>) {
  var machine = Machine { world }
  free = List.filled_by(names.size, i => (names[i], mix(world, u64(i))))
  value = machine.evaluate(expr, free) catch e { return (false, e.code, machine.turns) }
  (true, value, machine.turns)
}

test "the value, the failure and the effects stay the same in any language" (seed: u32) {
  var rng = random.new(seed)
  for _ in 0..20 {
    expr = any_expr(edit rng)
    options = Options { name_cost: u32(rng.below(4)), lifts_from_conditions: rng.chance(0.5) }
    named = name_repeats(expr, describe, options)
    reused = name_repeats(expr, describe, Options { ..options, reuses_names: true })
    for rewritten in [named, reused, inline_names(expr, describe), inline_names(named, describe)] {
      for world in u64(0)..4 { expect outcome(rewritten, world) == outcome(expr, world) }
    }
  }
}

test "each name pays or makes way in any language" (seed: u32) {
  var rng = random.new(seed)
  for _ in 0..20 {
    name_cost = pick([u32(0), 1, 2, 4, 12, 40], edit rng)
    options = Options { name_cost, lifts_from_conditions: rng.chance(0.5), prefix: new_prefix }
    expr = any_expr(edit rng)
    for reuses_names in [false, true] {
      named = name_repeats(expr, describe, Options { ..options, reuses_names })
      expect names_pay(read_expr(named, describe).tree, name_cost, reuses_names)
    }
  }
}

fn has_trivial_name(expr: Expr<Op>) -> Bool {
  match expr {
    :variable(_) => false
    :let(_, value, body) =>
      trivial_size(value) is some(1..=3) or has_trivial_name(value) or has_trivial_name(body)
    :apply(_, _, operands) => operands.any(has_trivial_name)
  }
}

// Counts the nodes, if they're all harmless, cost nothing and bind no name.
fn trivial_size(expr: Expr<Op>) -> Int? {
  if expr is :variable(_) { return 1 }
  :apply(op, [], operands) = expr else return none
  if op.description.behavior != :harmless or op.description.cost > 0 { return none }
  var size = 1
  for operand in operands { size += try trivial_size(operand) }
  size
}

test "no name is left for a trivial value in any language" (seed: u32) {
  var rng = random.new(seed)
  for _ in 0..20 {
    expect not has_trivial_name(inline_names(any_expr(edit rng), describe))
  }
}

fn applied(op: Op, name_count: Int, arity: Int) -> Expr<Op> {
  :apply(op, List.filled_by(name_count, i => "n{i}"), List.filled(arity, Expr<Op>.variable("x")))
}

test "an operator is refused only for a name too many, or for lacking one that's seen" (seed: u32) {
  var rng = random.new(seed)
  op = any_op(0, edit rng)
  for arity in 0..5 {
    seen = List.filled_by(arity, slot => op.operand(slot).binds).flat_map(binds => binds)
    for name_count in 0..5 {
      expr = applied(op, name_count, arity)
      if name_count > op.name_count or seen.any(position => position >= name_count) {
        expect name_repeats(expr, describe) fails NameMismatch { .. }
        expect inline_names(expr, describe) fails NameMismatch { .. }
      } else {
        expect name_repeats(expr, describe) == expr and inline_names(expr, describe) == expr
      }
    }
  }
}
