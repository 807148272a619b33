import ../tests/language { show }
import ../tests/trees { read_with_new_names }
import ./writing { write_expr }

fn ended(text: Str) -> Text {
  input = read_with_new_names(text)
  var tidier = Tidier { name_cost: 1, room: 100, turns: find_turns(input.tree), spare_passes: 0 }
  show(write_expr(tidier.finished(input.tree), input.ops, "t"))
}

test "a naming that runs out of rounds leaves no alias, and no name that has stopped paying" {
  start = "(let h (heavy x) (let a (f (* y y))"
  expect ended("{start} (let t1 (+ y y) (let b (f (let u (heavy x) (* y y))) (list a b t1)))))")
    == "{start} (list a a (+ y y))))"
}

test "a new name doesn't become mine then, since it would hold work that's done again" {
  start = "(let h (heavy x) (let t1 (root y)"
  expect ended("{start} (list t1 (root y) (let p (let u (heavy x) t1) p))))")
    == "{start} (list t1 (root y) t1)))"
}
