// Calls the package on an expression of the test language, and gives the answer as text.
import ../subexpr { Description, Options, inline_names, name_repeats }
import ./language { Op, describe, parse, show }

pub fn named(
  text: Str,
  options: Options = Options {},
  describe_op: fn(Op) -> Description = describe,
) -> Text {
  show(name_repeats(parse(text), describe_op, options))
}

pub fn inlined(text: Str) -> Text { show(inline_names(parse(text), describe)) }

pub fn is_not_inlined(text: Str) -> Bool { inlined(text) == text }
