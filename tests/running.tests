// Runs the test language in the plainest way. It uses nothing of the package but its types.
//
// Most operators give a hash of their operands, so that any slip changes the result, and a failure
// holds its operator's hash, so that two failures can be told apart.
import ../subexpr { Expr }
import ./language { Op, describe, parse }

pub type Ending = value(u64) | failure(u64)

// All that a user can see of a run. `turns` has each effect, and the first try of each calculation
// that can fail, in order. If those differ, some world would show it, even if this one doesn't.
pub data Outcome { ending: Ending, effects: List<u64>, turns: List<u64> }

// `had_failure` is also true if the failure was caught.
pub data Run { outcome: Outcome, work: Int, had_failure: Bool }

data Failure { code: u64 }

// A plain operator passes on the first function among its operands, so that a random expression
// often has one to call. It's a position in the machine's `functions`.
data Value { number: u64, function: Int? = none }

data Function { parameter: Text, body: Expr<Op>, variables: List<(Text, Value)> }

type Machine {
  world: u64,
  variables: List<(Text, Value)> = [],
  functions: List<Function> = [],
  effects: List<u64> = [],
  turns: List<u64> = [],
  work: Int = 0,
  has_rescued: Bool = false,
}

// The world decides the free variables, and so which branches are taken and what fails. In a world
// with an odd number nothing fails, so that a long expression runs to its end. If the result holds
// a function, that's called too.
pub fn run(expr: Expr<Op>, world: Int) -> Run {
  var machine = Machine { world: u64(world) }
  ending = Ending.value(machine.finish(expr)) catch e { Ending.failure(e.code) }
  had_failure = machine.has_rescued or ending is :failure(_)
  outcome = Outcome { ending, effects: machine.effects, turns: machine.turns }
  Run { outcome, work: machine.work, had_failure }
}

fn Machine.finish(edit self, expr: Expr<Op>) -> u64 {
  value = @evaluate(expr)
  mix(value.number, @call(value, 0).number)
}

fn mix(a: u64, b: u64) -> u64 {
  product = (a *% 0x9e37_79b9_7f4a_7c15 +% b +% 1) *% 0xbf58_476d_1ce4_e5b9
  product ^ (product >> 31)
}

fn hash(start: u64, text: Str) -> u64 {
  var value = start
  for byte in text.bytes { value = mix(value, byte) }
  value
}

fn Value.mixed(self, number: u64) -> Value { Value { ..self, number: mix(@number, number) } }

fn Value.joined(self, other: Value) -> Value {
  Value { number: mix(@number, other.number), function: @function else other.function }
}

fn Machine.evaluate(edit self, expr: Expr<Op>) -> Value fails Failure {
  match expr {
    :variable(name) => @variables.last_where(entry => entry.0 == name)?.1
      else Value { number: hash(@world, name) }
    :let(name, value, body) => @evaluate_with([name], [@evaluate(value)], body)
    :apply(op, names, operands) => {
      @work += describe(op).cost
      @apply(op, names, operands)
    }
  }
}

fn Machine.evaluate_with(edit self, names: [Text], values: [Value], body: Expr<Op>) -> Value {
  outer = @variables.size
  for i, name in names { @variables.push((name, values[i])) }
  value = @evaluate(body)
  @variables.truncate(outer)
  value
}

// The argument is only a number, so no function can reach itself.
fn Machine.call(edit self, callee: Value, argument: u64) -> Value {
  function = @functions[callee.function else return callee]
  outer = replace(edit @variables, function.variables)
  value = @evaluate_with(
    [function.parameter],
    [Value { number: argument }],
    function.body,
  ) catch e {
    @variables = outer
    fail e
  }

  @variables = outer
  value
}

fn Machine.risk_failure(edit self, code: u64) {
  _ = @turns.push_unique(code)
  if @world % 2 == 0 and mix(code, @world) % 4 == 0 { fail Failure { code } }
}

fn Machine.have_effect(edit self, code: u64) {
  @turns.push(code)
  @effects.push(code)
}

fn Machine.join_operands(edit self, start: Value, operands: [Expr<Op>]) -> Value {
  var value = start
  for operand in operands { value = value.joined(@evaluate(operand)) }
  value
}

fn Machine.apply(edit self, op: Op, names: [Text], operands: [Expr<Op>]) -> Value {
  var value = Value { number: hash(0, "{op}") }
  match op {
    :number(_) | :add | :multiply | :list | :heavy | :free => @join_operands(value, operands)
    :divide | :root | :narrow | :rate => {
      value = @join_operands(value, operands)
      @risk_failure(value.number)
      value
    }
    :print | :tick => {
      value = @join_operands(value, operands)
      @have_effect(value.number)
      value.mixed(if op == :tick { u64(@effects.size) } else { 0 })
    }
    :log => {
      value = value.joined(@evaluate(operands[0]))
      @have_effect(value.number)
      if value.number % 2 == 0 { value = value.joined(@evaluate(operands[1])) }
      @have_effect(value.number)
      value
    }
    :choose => @evaluate(operands[if @evaluate(operands[0]).number % 2 == 0 { 1 } else { 2 }])
    :rescue | :handle => {
      outer = @variables.size
      @evaluate(operands[0]) catch e {
        @has_rescued = true
        @variables.truncate(outer)
        @evaluate_with(names, [Value { number: e.code }], operands[1])
      }
    }
    :sum => {
      for i in 0..@evaluate(operands[0]).number % 3 {
        value = value.joined(@evaluate_with(names, [Value { number: i }], operands[1]))
      }

      value
    }
    :pair | :swap => {
      whole = @evaluate(operands[0])
      ordered = if op == :swap { names.reversed() } else { copy names }
      @evaluate_with(ordered, [whole.mixed(0), whole.mixed(1)], operands[1])
    }
    :switch => {
      subject = @evaluate(operands[0])
      @risk_failure(mix(value.number, subject.number))
      arm = Int(subject.number % 2)
      @evaluate_with([names[arm]], [subject], operands[arm + 1])
    }
    :until => {
      value = @evaluate(operands[2])
      for _ in 0..2 {
        if @evaluate_with(names, [value], operands[0]).number % 3 == 0 { break }
        value = @evaluate_with(names, [value.mixed(0)], operands[1])
      }

      value
    }
    :lambda => {
      @functions.push(Function { parameter: names[0], body: operands[0], variables: @variables })
      Value { ..value, function: @functions.size - 1 }
    }
    :call => {
      callee = @evaluate(operands[0])
      argument = @evaluate(operands[1])
      @call(callee, argument.number).mixed(mix(callee.number, argument.number))
    }
  }
}

fn effects_of(text: Str) -> List<u64> { run(parse(text), 0).outcome.effects }

test "a function's body runs at each call, and sees the variables from where it was written" {
  expect effects_of("(let f (lambda [i] (tick)) 1)").is_empty()
  expect effects_of("(let f (lambda [i] (print (+ i x))) (let x (tick) (+ (call f 1) (call f 2))))")
    == effects_of("(list (tick) (print (+ 1 x)) (print (+ 2 x)))")
}

test "a run in which nothing fails still shows the order of what could" {
  first = run(parse("(let a (root x) (let b (root y) (+ a b)))"), 1).outcome
  second = run(parse("(let b (root y) (let a (root x) (+ a b)))"), 1).outcome
  expect first.ending == second.ending and first != second
}
