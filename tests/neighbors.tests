// A formula that's hard to name mustn't cost the columns beside it their names.
import ../subexpr { Options, name_repeats }
import ./language { describe, parse, show }
import ./measuring { written_cost }

fn named(text: Str, options: Options) -> Text { show(name_repeats(parse(text), describe, options)) }

fn full_cost(text: Str, options: Options) -> Int {
  written_cost(parse(text)) + options.name_cost * text.count("(let t")
}

// Three roots share the price of passing three effects.
fn column(n: Int) -> Text {
  roots = "(root x{n}) (root y{n}) (root z{n})"
  "(list (tick) (tick) (tick) {roots} {roots})"
}

const sums = "(list (+ a b) (heavy (+ a b)) (heavy (+ a b)))"
const hard = "(list {sums} (print {sums}) (root c) (root c))"

test "a column gets its six names beside a formula that the search gives up on" {
  options = Options { name_cost: 2, reuses_names: each(false, true) }
  result = named(each("(list {column(0)} {hard})", "(list {hard} {column(0)})"), options)
  expect ["x0", "y0", "z0"].all(name => result.count("(root {name})") == 1)
  expect result.count(" (tick) (let t") == 3 and full_cost(result, options) <= 80
}

test "so does each of a thousand columns" {
  set_time_limit(120s)
  options = Options { name_cost: 2, reuses_names: each(false, true) }
  result =
    named("(list {List.filled_by(1000, n => "(if q {column(n)} 0)").join(" ")} {hard})", options)
  expect result.count("(let t") == 6000 + named(hard, options).count("(let t")
  expect full_cost(result, options) <= 47_034
}
