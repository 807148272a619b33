# Notes

## Open questions
None.

## Rules that must always hold
1. My rewritten expression gives the same value, or the same failure, with the same effects in the same order.
2. Work that can fail or has effects is never lifted out of the condition, loop or handler that guards it.
3. Work with effects is never shared, and never dropped. It gets a new name only if a repeat has to pass it, and that name is used exactly once.
4. Every variable still means what it meant: lookalikes with different binders stay separate, and no name captures another.
5. New names earn their keep, which is judged on the result as it's written.
   - Each new name pays for itself, or makes way for one that pays.
   - A name that's used n times saves n − 1 times the cost of its value. It *pays* if that's more than 0, and at least the name cost.
   - A name *makes way* if it holds work that has to keep its turn. If it makes way for one of my lets, it's paid for by the copies that the let removes.
   - Together the new names cost no more than they save. So with any options, the result and its new names never cost more than the original.
   - With `reuses_names`, one repeat's savings may very rarely count toward two ways, so long as that total holds for the whole expression.
   - Each new name stands at the deepest safe point.
6. Inlining never turns work that ran once into work that runs many times. A value that README.md calls trivial doesn't count as work.
7. After inlining, no name is left for a literal or a bare variable. A literal is an operator with no operands or names that's described as harmless, with cost 0.
8. With `reuses_names`, work that one of my names holds is never done again in that name's scope, unless it has effects or costs nothing. And no let in my result has a bare variable for its value. Both hold whatever a chain's length or shape.
9. Time and memory stay close to linear in the size of the expression, with `reuses_names` on or off.
10. If the search has to give up on some formula, the columns that have nothing to do with it are still named. The exception is when a naming with `reuses_names` has to start again, which may affect every column, since the total cost is judged on the whole expression.

## Other rules that a user would notice
In naming:
- Expressions that differ only in the names of their own bound variables are repeats. No algebra is tried, so `a + b` and `b + a` aren't.
- Repeats are weighed from the left and from the outside in, on the copies that are left by then.
- Work that can fail is shared from its first copy onward, and only if that copy is sure to run. So in `(if c then a/b else 0) + a/b` both stay. The same goes for harmless work when `lifts_from_conditions` is off, where a copy that's inside a new name for work that can fail counts from that name's place.
- Names for work that can fail or has effects, or that holds such work, keep their order. So one is bound higher than its uses need if a later one has to be there.
- A repeat doesn't pass earlier work that has to keep its turn, if that work needs a binder on the way.
- A name that makes way also replaces the later copies of its value, including those inside other work that would be moved aside. A few may be missed where repeats are inside each other.
- A name also counts as keeping its turn if a later new name holds a copy of its work and passes the first. So `list(narrow(x), heavy(narrow(x)), heavy(narrow(x)))` names `narrow(x)`, even if that's free.
- Only the repeats that pass a name help to pay for it, and savings elsewhere don't count. A repeat whose value uses the name counts as passing it, if its let comes before that work was due.

In inlining:
- Unused harmless lets go first, so `let a = (let u = heavy(x) in 1) in a + a` gives `1 + 1`. Trivial names go next, and the rest are judged on the uses that are left. So `let h = heavy(x) in let p = neg(h) in p + p` keeps `h`, and not `p`.
- A value that can fail or has effects is inlined only if its use is sure to be reached, with nothing but harmless work on the way.

In both:
- Harmless work may change places with a failure, so a run that fails may do more or less of it than before.

With `reuses_names`:
- A let inside a piece of work is part of that work, so `heavy(let u = 1 in x)` is no copy of `heavy(x)`. But a name whose value is a let also holds that let's body.
- If work becomes a copy of such a name's whole value only once its aliases have gone, it may keep its lets around that name, as in `let n = 1 in p`, if their values cost nothing.
- Once a long chain has used up the rounds that README.md's limits give it, two things may happen anywhere in the expression. A let that can't fail may be read past, and go with the copy that it's in. And a let of mine that turns out to be an alias of a new name may go without giving that name its spelling.
- A large table that's written out in the scope of my name for it may come back as that name, if it's part of a repeat whose other copies use the name.
- My lets move before any new name is chosen, so two columns that are alike keep one set of my names.
- A let that has moved also serves the copies that it couldn't have moved for, such as an earlier one under a condition. If another of my lets held that copy, the first one's spelling is kept.
- An earlier operand makes way for free if all that can fail or has effects in it is in my lets. Otherwise it gets one new name as a whole, with my lets inside it.
- A let whose value is harmless never has to make way, so it moves only if that saves something. Until then, work that uses its name stays under it.
