// Draws pairs of chains that work out the same thing, where the second repeats held work in lets of
// its own. Each of those becomes an alias only once the step before has been merged.
import random
import ../subexpr { Expr }
import ./language { Op, parse }

// One step as the chains a and b write it. P stands for the step before.
data Twins { a: Text, b: Text }

// The variables in scope, and b's ways to write the work that the lets in scope hold.
data Scope { variables: List<Text> = ["y"], held: List<Text> = [] }

type Generator { rng: random.Rng, name_count: Int = 0 }

fn Generator.fresh(edit self, stem: Str) -> Text {
  @name_count += 1
  "{stem}{@name_count}"
}

// Work that's like no other in the step, and that needs the step before.
fn Generator.work(edit self, scope: Scope, depth: Int) -> Twins {
  (index, mark) = (@fresh("i"), @fresh(""))
  body = @part(Scope { ..scope, variables: scope.variables + [index] }, depth)
  start = match @rng.below(6) {
    0 => "(root (+ P {mark})"
    1 => "(pair [{index} unused] (+ P {mark})"
    else => "(sum [{index}] (+ P {mark})"
  }

  Twins { a: "{start} {body.a})", b: "{start} {body.b})" }
}

fn Generator.part(edit self, scope: Scope, depth: Int) -> Twins {
  if depth == 0 {
    names = @rng.sample(scope.variables, min(scope.variables.size, 2)).join(" ")
    return Twins { a: "(f {names})", b: "(f {names})" }
  }

  if @rng.chance(0.6) and @rng.choice(scope.held) is some(held) {
    body = @part(scope, depth - 1)
    return Twins { a: body.a, b: "(let u {held} {body.b})" }
  }

  if @rng.chance(0.4) { return @work(scope, depth - 1) }

  var inner = copy scope
  (name, value) = (@fresh("v"), @value(edit inner, depth - 1))
  if @rng.chance(0.3) { inner.variables.push(name) }
  body = @part(inner, depth - 1)
  Twins { a: "(let {name} {value.a} {body.a})", b: "(let {name} {value.b} {body.b})" }
}

// Draws a let's value, and adds it to the scope. If that's a let too, the name also holds its body.
fn Generator.value(edit self, edit scope: Scope, depth: Int) -> Twins {
  body = @work(scope, depth)
  if @rng.chance(0.7) {
    scope.held.push(body.b)
    return body
  }

  aside = @work(scope, 0)
  whole = Twins { a: "(let w {aside.a} {body.a})", b: "(let w {aside.b} {body.b})" }
  scope.held.push(if @rng.chance(0.5) { whole.b } else { body.b })
  whole
}

// The steps are of two kinds, which take turns. Each has an h, an a and a b.
pub fn like_chains(seed: u16, length: Int) -> Expr<Op> {
  var generator = Generator { rng: random.new(seed) }
  kinds = List.filled_by(2, _ => {
    var scope = Scope {}
    held = generator.value(edit scope, 1)
    (held.a, generator.work(scope, 3))
  })

  var for_a = "", for_b = ""
  takes_turns = generator.rng.chance(0.5)
  for n in 0..length {
    (held, step) = kinds[n % 2]
    for_a.add("(let h{n + 1} {held} (let a{n + 1} {step.a} ".replace("P", "a{n}"))
    edit lets = if takes_turns { for_a } else { for_b }
    lets.add("(let b{n + 1} {step.b} ".replace("P", if n == 0 { "a0" } else { "b{n}" }))
  }

  parse("{for_a}{for_b}(+ a{length} b{length}){")))".repeat(length)}")
}
