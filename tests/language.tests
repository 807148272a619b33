// A small language for the tests, with one operator of each kind that a user can describe. It's
// written as in "(let t (/ a b) (sum [i] n (* i t)))".
import scan
import ../subexpr { Description, Expr, Operand }

pub type Op =
  | number(Int)
  | add
  | multiply
  | list
  | heavy
  | free
  | divide
  | root
  | print
  | tick
  | choose
  | rescue
  | sum
  | pair
  | switch
  | until
  | log
  | handle
  | swap
  | narrow
  | rate
  | lambda
  | call

const spellings: List<(Text, Op)> = [
  ("+", :add),
  ("*", :multiply),
  ("list", :list),
  ("heavy", :heavy),
  ("f", :free),
  ("/", :divide),
  ("root", :root),
  ("print", :print),
  ("tick", :tick),
  ("if", :choose),
  ("rescue", :rescue),
  ("sum", :sum),
  ("pair", :pair),
  ("switch", :switch),
  ("until", :until),
  ("log", :log),
  ("handle", :handle),
  ("swap", :swap),
  ("narrow", :narrow),
  ("rate", :rate),
  ("lambda", :lambda),
  ("call", :call),
]

pub fn describe(op: Op) -> Description {
  always = Operand { timing: :always }
  branch = Operand { timing: :conditionally }
  body = Operand { timing: :repeatedly, binds: [0] }
  match op {
    :number(_) | :free => Description { behavior: :harmless, cost: 0 }
    :add | :multiply | :list => Description { behavior: :harmless }
    :heavy => Description { behavior: :harmless, cost: 10 }
    :divide => Description { behavior: :can_fail }
    :root => Description { behavior: :can_fail, cost: 10 }
    :print | :tick => Description { behavior: :has_effects }
    :choose => Description { behavior: :harmless, operands: [always, branch] }
    // (rescue attempt fallback)
    :rescue => Description { behavior: :harmless, operands: [branch] }
    // (sum [i] count body)
    :sum => Description { behavior: :harmless, operands: [always, body] }
    // (pair [a b] value body) splits the value in two, for a body that always runs.
    :pair => Description {
      behavior: :harmless,
      operands: [always, Operand { timing: :always, binds: [0, 1] }],
    }
    // (switch [a b] value left right), where each arm sees one of the names.
    :switch => Description {
      behavior: :can_fail,
      operands: [always, Operand { ..branch, binds: [0] }, Operand { ..branch, binds: [1] }],
    }
    // (until [i] test step start) lists its first operand to run last, and binds i in two.
    :until => Description { behavior: :harmless, operands: [body, body, always] }
    // (log test message) has one effect before the message, which it may skip, and one after.
    :log => Description { behavior: :has_effects, operands: [always, branch] }
    // (handle [e] attempt handler), where the handler sees the failure.
    :handle => Description {
      behavior: :harmless,
      operands: [branch, Operand { ..branch, binds: [0] }],
    }
    // (swap [a b] value body) is like pair, but binds b first, so a hides a name that's the same.
    :swap => Description {
      behavior: :harmless,
      operands: [always, Operand { timing: :always, binds: [1, 0] }],
    }
    :narrow => Description { behavior: :can_fail, cost: 0 }
    // (rate) has no operands, like a constant that may not be defined.
    :rate => Description { behavior: :can_fail, cost: 2 }
    // (lambda [x] body) runs nothing until (call function argument).
    :lambda => Description { behavior: :harmless, operands: [body] }
    :call => Description { behavior: :has_effects }
  }
}

pub fn with_dear_division(op: Op) -> Description {
  if op == :divide { Description { ..describe(op), cost: 4 } } else { describe(op) }
}

const word_bytes = ascii_set_where(c => c is 'a'..='z' | '0'..='9' | '_' | '+' | '*' | '/')

pub fn parse(text: Str) -> Expr<Op> {
  var input = scan.new(text)
  expr = parse_expr(edit input)
  if input.skip_to_token() is not none { panic("text follows the expression") }
  expr
}

fn parse_expr(edit input: scan.Scanner) -> Expr<Op> {
  if not input.eat_token("(") {
    word = parse_word(edit input)
    return if word.to_int() is some(n) { :apply(:number(n), [], []) } else { :variable(word) }
  }

  head = parse_word(edit input)
  var names = List<Text>(), operands = List<Expr<Op>>()
  if input.eat_token("[") {
    while not input.eat_token("]") { names.push(parse_word(edit input)) }
  }

  while not input.eat_token(")") { operands.push(parse_expr(edit input)) }
  if head == "let" and operands is [:variable(name), value, body] { return :let(name, value, body) }
  (_, op) =
    spellings.first_where(((spelling, _)) => spelling == head) else panic("no such operator")
  :apply(op, names, operands)
}

fn parse_word(edit input: scan.Scanner) -> Text {
  word = input.eat_word(word_bytes)
  if word.is_empty() { panic("expected a word") }
  word
}

pub fn show(expr: Expr<Op>) -> Text {
  match expr {
    :variable(name) => name
    :let(name, value, body) => "(let {name} {show(value)} {show(body)})"
    :apply(:number(n), _, _) => "{n}"
    :apply(op, names, operands) => {
      (head, _) = spellings.first_where(((_, each)) => each == op) else panic("no such operator")
      bound = if names.is_empty() { "" } else { " [{names.join(" ")}]" }
      "({head}{bound}{operands.map(operand => " {show(operand)}").join("")})"
    }
  }
}

test "an expression is shown as it was written" {
  text = each("x", "7", "(tick)", "(let t (/ a b) (sum [i] n (* i t)))", "(pair [a b] x a)")
  expect show(parse(text)) == text
}
