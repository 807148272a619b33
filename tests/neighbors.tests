// A formula that's hard to name mustn't cost the columns beside it their names.
import random
import ../subexpr { Options }
import ./calling { named }
import ./language { parse }
import ./measuring { count_new_lets, full_cost }

// Three roots share the price of passing three effects.
fn column(n: Int) -> Text {
  roots = "(root x{n}) (root y{n}) (root z{n})"
  "(list (tick) (tick) (tick) {roots} {roots})"
}

const sums = "(list (+ a b) (heavy (+ a b)) (heavy (+ a b)))"
const hard = "(list {sums} (print {sums}) (root c) (root c))"

test "a column gets its six names beside a formula that the search gives up on" {
  options = Options { name_cost: 2, reuses_names: each(false, true) }
  result = named(each("(list {column(0)} {hard})", "(list {hard} {column(0)})"), options)
  expect ["x0", "y0", "z0"].all(name => result.count("(root {name})") == 1)
  expect result.count(" (tick) (let t") == 3 and full_cost(parse(result), options.name_cost) <= 80
}

test "so does each of a thousand columns" {
  set_time_limit(120s)
  options = Options { name_cost: 2, reuses_names: each(false, true) }
  result =
    named("(list {List.filled_by(1000, n => "(if q {column(n)} 0)").join(" ")} {hard})", options)
  expect count_new_lets(parse(result)) == 6000 + count_new_lets(parse(named(hard, options)))
  expect full_cost(parse(result), options.name_cost) <= 47_034
}

// Each of these, at its name cost, makes the naming give up in some way.
fn hard_formulas() -> List<(Text, u32)> {
  (one, three) = ("(/ 1)", "(/ (/ (/ 1)))")
  layers = "(f (list {one} {three}))"
  links = List.filled_by(14, n => {
    "(list (root d{n}) (root e{n + 1}) (root e{n}) (root g{n}) (root g{n})"
  })

  product = "(* (narrow c) (heavy (narrow c)))"
  [
    (hard, 2),
    ("(list (/ c) {three} (/ {one}) {layers} {layers})", 1),
    ("(list (let v (narrow c) (heavy v)) (heavy (narrow c)) (heavy (narrow c)))", 5),
    (
      "(list (* (let v (let u (narrow c) u) v) (heavy (narrow c))) {product} (let p {product} c))",
      5,
    ),
    ("{links.join(" ")} (root e14){")".repeat(14)}", 6),
  ]
}

// A column whose repeats, or whose lets, can only just pay for their way.
fn draw_column(n: Int, name_cost: u32, edit rng: random.Rng) -> Text {
  roots = List.filled_by(rng.between(1, 3), i => "(root x{n}_{i})")
  way = List.filled_by(max(0, roots.size * 10 / name_cost - roots.size - rng.below(2)), i => {
    if rng.chance(0.5) { "(tick)" } else { "(/ {i} y{n})" }
  })

  firsts = roots.map(root => if rng.chance(0.3) { "(let r {root} (+ r {n}))" } else { root })
  plain = "(list {(way + firsts + roots).join(" ")})"
  if rng.chance(0.5) { "(if q {plain} 0)" } else { plain }
}

// With `has_common`, the first and last columns also share a repeat, whose let is around them all.
test "columns cost the same beside such a formula as they do without it" (
  seed: u16,
  reuses_names: Bool,
  has_common: Bool,
) {
  var rng = random.new(seed)
  for (formula, name_cost) in hard_formulas() {
    options = Options { name_cost, reuses_names }
    var columns = List.filled_by(3, n => draw_column(n, name_cost, edit rng))
    common = if has_common { "(heavy (root w))" } else { "0" }
    apart = ["(list {common} {columns.join(" ")} {common})", formula]

    columns.insert(rng.below(4), formula)
    together = named("(list {common} {columns.join(" ")} {common})", options)
    expect full_cost(parse(together), name_cost)
      <= apart.sum(text => full_cost(parse(named(text, options)), name_cost))
  }
}
