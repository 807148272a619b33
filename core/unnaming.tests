import ../subexpr { Options }
import ../tests/language { describe, show }
import ../tests/measuring { count_nodes }
import ../tests/running { run }
import ../tests/samples { reports, samples }
import ../tests/trees { read_with_new_names }
import ./reading { read_expr }
import ./reusing { reuse_and_share }
import ./sharing { share }
import ./writing { write_expr }

fn unnamed(text: Str, room: Int = 100) -> Text {
  input = read_with_new_names(text)
  show(write_expr(clear_new_names(input.tree, room), input.ops, "t"))
}

test "new names are written out, and mine stay" {
  expect unnamed("(let t1 (rate) (let t2 (heavy t1) (list t2 (let u t1 t2))))")
    == "(list (heavy (rate)) (let u (rate) (heavy (rate))))"
  expect unnamed("(let t1 (sum [i] n (let a i a)) (+ t1 t1))")
    == "(+ (sum [i] n (let a i a)) (sum [i] n (let a i a)))"
}

test "a name stays only if it has to be ahead of one of my lets" {
  expect unnamed("(let t1 (tick) (let r (rate) (let t2 (root x) (list t1 r t2 t2))))")
    == "(let t1 (tick) (let r (rate) (list t1 r (root x) (root x))))"
  expect unnamed("(let t1 (tick) (let r (heavy x) (list t1 r)))")
    == "(let r (heavy x) (list (tick) r))"
  expect unnamed("(let t1 (rate) (let r (root t1) (list r t1)))")
    == "(let r (root (rate)) (list r (rate)))"
}

test "a name stays if its first use is under a guard" {
  text = "(let t1 (rate) (list (if c t1 0) (root t1) (root t1)))"
  expect unnamed("(let t1 (rate) (let t2 (root t1) (list (if c t1 0) t2 t2)))") == text
}

test "later copies use my names, if there's no room to write them in full" {
  (entries, first) = ("(f 1 2 3)", "(heavy (f 1 2 3))")
  text = "(let t1 {first} (list t1 (let k {entries} (list t1 t1)) t1))"
  expect unnamed(text, room: 27)
    == "(list {first} (let k {entries} (list {first} {first})) {first})"
  expect unnamed(text, room: 26)
    == "(list {first} (let k {entries} (list (heavy k) (heavy k))) {first})"
}

test "that leaves no alias" {
  expect unnamed("(let k (f 1) (let t1 (heavy (let u (f 1) (+ u (f 1)))) (+ t1 t1)))", room: 0)
    == "(let k (f 1) (+ (heavy (let u (f 1) (+ u (f 1)))) (heavy (let u (f 1) (+ u k)))))"
}

test "and it changes no value, failure or effect" (seed: u16) {
  for expr in reports(seed) + samples(seed) {
    input = read_expr(expr, describe)
    named = reuse_and_share(input.tree, Options { reuses_names: true })
    brief = write_expr(clear_new_names(named, room: 0), input.ops, "t")
    for world in 0..4 { expect run(brief, world).outcome == run(expr, world).outcome }
  }
}

test "any naming can be undone, if none of my lets has moved" (seed: u16, lifts: Bool) {
  for expr in samples(seed) {
    input = read_expr(expr, describe)
    named = share(input.tree, Options { lifts_from_conditions: lifts })
    plain = write_expr(clear_new_names(named, 2 * count_nodes(expr)), input.ops, "t")
    expect count_nodes(plain) == count_nodes(expr)
    expect run(plain, 0) == run(expr, 0)
  }
}
