// Numbers pieces of work from the inside out, so that two get the same number exactly if they
// differ at most in the names that they bind themselves.
//
// classes_by_value.stet knows a bound variable by its operator's height, which has to be worked out
// first. This needs to know nothing about an operator until its operands are done, so those may
// still change on the way. A variable is known by its very binder, until that operator is reached.
import ./tree { Binder }

pub type Head =
  | free(Binder)
  // The node of the operator that binds a variable, and its position among that one's names.
  | bound(Int, Int)
  | effect(Int)
  | let
  | apply(Int)
  // The rest are only for `bind`: an outline by its number, the same with one more hole filled, and
  // what stands in an outline for a hole and for one of the operator's own names.
  | outline(Int)
  | filled
  | hole
  | own(Int)

data Piece { head: Head, parts: List<Int> = [] }

pub type Numbering {
  // Each piece has a home: the node of the innermost operator whose names it needs, or -1.
  homes: Map<Piece, Int> = Map(),
  outlines: Map<List<Piece>, ()> = Map(),
}

pub fn Numbering.new() -> Numbering { Numbering {} }

pub fn Numbering.number(edit self, head: Head, take parts: List<Int> = []) -> Int {
  var home = if head is :bound(owner, _) { owner } else { -1 }
  for part in parts { home = max(home, @homes.value_at(part)) }
  @homes.position_or_insert(Piece { head, parts }, home)
}

// Turns the number of the operator at `owner` into one that doesn't depend on which node that is.
// Any operators inside it have to have been through this already.
//
// The pieces that need its names become an outline, with a hole for each part that doesn't. The
// holes are filled one by one, with those that need the innermost names last. So the operators
// around it each go through just the pieces that are their own, however deeply they're nested.
pub fn Numbering.bind(edit self, owner: Int, work: Int) -> Int {
  if @homes.value_at(work) != owner { return work }

  var places = Map<Int, ()>(), outline = List<Piece>(), holes = List<Int>()
  places[work] = ()
  while outline.size < places.size {
    number = places.key_at(outline.size)
    piece = @homes.key_at(number)
    if @homes.value_at(number) != owner {
      holes.push(outline.size)
      outline.push(Piece { head: :hole })
    } else if piece.head is :bound(_, position) {
      outline.push(Piece { head: :own(position) })
    } else {
      parts = piece.parts.map(part => places.position_or_insert(part, ()))
      outline.push(Piece { head: piece.head, parts })
    }
  }

  holes.sort_by(place => @homes.value_at(places.key_at(place)))
  outline.push(Piece { head: :filled, parts: holes })
  var filled = @number(:outline(@outlines.position_or_insert(outline, ())))
  for place in holes { filled = @number(:filled, [filled, places.key_at(place)]) }
  filled
}
