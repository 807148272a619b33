// Draws the shapes of large reports at random, and runs `reuses_names` on each. Every one is large
// enough that quadratic time or memory would pass the limits.
import random { Rng }
import ./support/formulas { call, constants, cost, sum, term, total }
import ./support/limits { reused }
import ./support/operators { Formula, Op }
import ./support/schedules { Order, Step, schedules }

data Grown { title: Text, before: Int, after: Int }

fn count_nodes(formula: Formula) -> Int { total(formula, _ => 1) }

fn expect_lean(title: Str, formula: Formula) {
  named = reused(title, formula)
  (before, after) = (count_nodes(formula), count_nodes(named))
  if after > 2 * before { fail Grown { title: "{title}, in nodes", before, after } }
  if cost(named) > cost(formula) {
    fail Grown { title: "{title}, in cost", before: cost(formula), after: cost(named) }
  }
}

type Layer = heavy | root | free | branch | summed | named

fn draw_layers(edit rng: Rng) -> List<Layer> {
  List.filled_by(rng.between(1, 3), _ => Layer.all[rng.below(Layer.all.size)])
}

fn wrapped(layers: [Layer], take inner: Formula) -> Formula {
  for layer in layers {
    inner = match layer {
      :heavy => call(:heavy, [inner])
      :root => call(:root, [inner])
      :free => call(:free, [inner])
      :branch => call(:choose, [:variable("c"), inner])
      :summed => :apply(:sum, ["i"], [call(:add, [:variable("i"), inner])])
      :named => :let("n", call(:add, [inner]), call(:add, List.filled(2, Formula.variable("n"))))
    }
  }

  inner
}

// Many columns do the same with a table that they know by name, and the first writes it out. A let
// among them has to move, so that the new names are chosen more than once.
fn report_with_table(edit rng: Rng) -> Formula {
  size = 4000
  layers = draw_layers(edit rng)
  entries = call(if rng.chance(0.3) { Op.cheap_divide } else { :free }, [constants(size)])
  first = wrapped(layers, entries)
  by_name = List.filled(size, wrapped(layers, :variable("k")))

  moving = Formula.let("r", term(:dear_divide, 0), :variable("r"))
  rest = [moving, term(:root, 0), term(if rng.chance(0.7) { Op.root } else { :dear_divide }, 0)]
  match rng.below(3) {
    0 => :let("k", entries, call(:add, [first] + by_name + rest))
    1 => :let("k", entries, call(:add, rest + [first] + by_name))
    else => call(:add, [first, :let("k", entries, call(:add, by_name))] + rest)
  }
}

// Work that has a binder, and that a step may name without using it.
fn aside(last: Formula) -> Formula { sum("j", last, call(:root, [:variable("j")])) }

// How a schedule has one part of each step. With `hidden`, it has an unused let for other work.
type Dressing = plain | named | hidden

fn dressed(dressing: Dressing, take part: Formula, last: Formula) -> Formula {
  match dressing {
    :plain => part
    :named => :let("v", part, :variable("v"))
    :hidden => :let("u", aside(last), part)
  }
}

// What a schedule does with the step before: to it, to the layers around it, and to the whole.
data Style { inner: Dressing = :plain, middle: Dressing = :plain, outer: Dressing = :plain }

fn step_value(layers: [Layer], style: Style, last: Formula) -> Formula {
  root = call(:root, [dressed(style.inner, last, last)])
  part = dressed(style.middle, wrapped(layers, root), last)
  dressed(style.outer, call(:add, [part, call(:dear_divide, [last, :variable("y")])]), last)
}

fn draw_dressing(edit rng: Rng) -> Dressing { Dressing.all[rng.below(Dressing.all.size)] }

fn draw_style(edit rng: Rng) -> Style {
  Style {
    inner: draw_dressing(edit rng),
    middle: draw_dressing(edit rng),
    outer: draw_dressing(edit rng),
  }
}

// Two schedules have the same steps, in different styles. The second is in the first one's scope,
// and either follows it or takes turns with it.
fn report_with_schedules(edit rng: Rng) -> Formula {
  layers = draw_layers(edit rng)
  style_a = Style { outer: draw_dressing(edit rng) }
  style_b = draw_style(edit rng)
  order = if rng.chance(0.5) { Order.in_turns } else { :a_first }
  holds_aside = rng.chance(0.7)
  schedules(2000, order, (a, b) => Step {
    h: if holds_aside { aside(a) } else { none },
    a: step_value(layers, style_a, a),
    b: step_value(layers, style_b, b),
  })
}

fn main() {
  for seed in 0..20 {
    var rng = random.new(seed)
    expect_lean("table {seed}", report_with_table(edit rng))
    expect_lean("schedules {seed}", report_with_schedules(edit rng))
  }
}
