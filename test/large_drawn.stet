// Draws the shapes of large reports at random, and runs `reuses_names` on each within the limits of
// large.stet. Every one is large enough that quadratic time or memory would pass those limits.
import random { Rng }
import ./large { Formula, Op, call, term, total }
import ./large_reports { constants, cost, reused }

data Grown { title: Text, before: Int, after: Int }

fn count_nodes(formula: Formula) -> Int { total(formula, _ => 1) }

fn expect_lean(title: Str, formula: Formula) {
  named = reused(title, formula)
  (before, after) = (count_nodes(formula), count_nodes(named))
  if after > 2 * before { fail Grown { title: "{title}, in nodes", before, after } }
  if cost(named) > cost(formula) {
    fail Grown { title: "{title}, in cost", before: cost(formula), after: cost(named) }
  }
}

type Layer = heavy | root | free | branch | summed | named

fn draw_layers(edit rng: Rng) -> List<Layer> {
  List.filled_by(rng.between(1, 3), _ => Layer.all[rng.below(Layer.all.size)])
}

fn wrapped(layers: [Layer], take inner: Formula) -> Formula {
  for layer in layers {
    inner = match layer {
      :heavy => call(:heavy, [inner])
      :root => call(:root, [inner])
      :free => call(:free, [inner])
      :branch => call(:choose, [:variable("c"), inner])
      :summed => :apply(:sum, ["i"], [call(:add, [:variable("i"), inner])])
      :named => :let("n", call(:add, [inner]), call(:add, List.filled(2, Formula.variable("n"))))
    }
  }

  inner
}

// Many columns do the same with a table that they know by name, and the first writes it out. A let
// among them has to move, so that the new names are chosen more than once.
fn report_with_table(edit rng: Rng) -> Formula {
  size = 4000
  layers = draw_layers(edit rng)
  entries = call(if rng.chance(0.3) { Op.divide } else { :free }, [constants(size)])
  first = wrapped(layers, entries)
  by_name = List.filled(size, wrapped(layers, :variable("k")))

  moving = Formula.let("r", term(:ratio, 0), :variable("r"))
  rest = [moving, term(:root, 0), term(if rng.chance(0.7) { Op.root } else { :ratio }, 0)]
  match rng.below(3) {
    0 => :let("k", entries, call(:add, [first] + by_name + rest))
    1 => :let("k", entries, call(:add, rest + [first] + by_name))
    else => call(:add, [first, :let("k", entries, call(:add, by_name))] + rest)
  }
}

fn main() {
  for seed in 0..20 {
    var rng = random.new(seed)
    expect_lean("table {seed}", report_with_table(edit rng))
  }
}
