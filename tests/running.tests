// Runs the test language in the plainest way. It uses nothing of the package but its types.
//
// Most operators give a hash of their operands, so that any slip changes the result, and a failure
// holds its operator's hash, so that two failures can be told apart.
import ../subexpr { Expr }
import ./language { Op, describe }

pub type Ending = value(u64) | failure(u64)

// All that a user can see of a run.
pub data Outcome { ending: Ending, effects: List<u64> }

// `had_failure` is also true if the failure was caught.
pub data Run { outcome: Outcome, work: Int, had_failure: Bool }

data Failure { code: u64 }

type Machine {
  world: u64,
  variables: List<(Text, u64)> = [],
  effects: List<u64> = [],
  work: Int = 0,
  has_rescued: Bool = false,
}

// The world decides the free variables, and so which branches are taken and what fails.
pub fn run(expr: Expr<Op>, world: Int) -> Run {
  var machine = Machine { world: u64(world) }
  ending = Ending.value(machine.evaluate(expr)) catch e { Ending.failure(e.code) }
  had_failure = machine.has_rescued or ending is :failure(_)
  Run { outcome: Outcome { ending, effects: machine.effects }, work: machine.work, had_failure }
}

fn mix(a: u64, b: u64) -> u64 {
  product = (a *% 0x9e37_79b9_7f4a_7c15 +% b +% 1) *% 0xbf58_476d_1ce4_e5b9
  product ^ (product >> 31)
}

fn hash(start: u64, text: Str) -> u64 {
  var value = start
  for byte in text.bytes { value = mix(value, byte) }
  value
}

fn Machine.evaluate(edit self, expr: Expr<Op>) -> u64 fails Failure {
  match expr {
    :variable(name) => @variables.last_where(entry => entry.0 == name)?.1 else hash(@world, name)
    :let(name, value, body) => @evaluate_with([name], [@evaluate(value)], body)
    :apply(op, names, operands) => {
      @work += describe(op).cost
      @apply(op, names, operands)
    }
  }
}

fn Machine.evaluate_with(edit self, names: [Text], values: [u64], body: Expr<Op>) -> u64 {
  outer = @variables.size
  for i, name in names { @variables.push((name, values[i])) }
  value = @evaluate(body)
  @variables.truncate(outer)
  value
}

fn Machine.mix_operands(edit self, start: u64, operands: [Expr<Op>]) -> u64 {
  var value = start
  for operand in operands { value = mix(value, @evaluate(operand)) }
  value
}

fn Machine.apply(edit self, op: Op, names: [Text], operands: [Expr<Op>]) -> u64 {
  var value = hash(0, "{op}")
  match op {
    :number(_) | :add | :multiply | :list | :heavy => @mix_operands(value, operands)
    :divide | :root | :narrow | :rate => {
      value = @mix_operands(value, operands)
      if mix(value, @world) % 4 == 0 { fail Failure { code: value } }
      value
    }
    :print | :tick => {
      value = @mix_operands(value, operands)
      @effects.push(value)
      mix(value, if op == :tick { u64(@effects.size) } else { 0 })
    }
    :log => {
      value = mix(value, @evaluate(operands[0]))
      @effects.push(value)
      if value % 2 == 0 { value = mix(value, @evaluate(operands[1])) }
      @effects.push(value)
      value
    }
    :choose => @evaluate(operands[if @evaluate(operands[0]) % 2 == 0 { 1 } else { 2 }])
    :rescue | :handle => {
      outer = @variables.size
      @evaluate(operands[0]) catch e {
        @has_rescued = true
        @variables.truncate(outer)
        @evaluate_with(names, [e.code], operands[1])
      }
    }
    :sum => {
      for i in 0..@evaluate(operands[0]) % 3 {
        value = mix(value, @evaluate_with(names, [i], operands[1]))
      }

      value
    }
    :pair | :swap => {
      whole = @evaluate(operands[0])
      ordered = if op == :swap { names.reversed() } else { copy names }
      @evaluate_with(ordered, [mix(whole, 0), mix(whole, 1)], operands[1])
    }
    :switch => {
      subject = @evaluate(operands[0])
      arm = Int(subject % 5) / 2
      if arm == 2 { fail Failure { code: mix(value, subject) } }
      @evaluate_with([names[arm]], [subject], operands[arm + 1])
    }
    :until => {
      value = @evaluate(operands[2])
      for _ in 0..2 {
        if @evaluate_with(names, [value], operands[0]) % 3 == 0 { break }
        value = @evaluate_with(names, [mix(value, 0)], operands[1])
      }

      value
    }
  }
}
