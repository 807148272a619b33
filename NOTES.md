# Notes

## Open questions
None.

## Rules that must always hold
1. My rewritten expression gives the same value, or the same failure, with the same effects in the same order.
2. Work that can fail or has effects is never lifted out of the condition, loop or handler that guards it.
3. Work with effects is never shared, and never dropped. It gets a new name only if a repeat has to pass it, and that name is used exactly once.
4. Every variable still means what it meant: lookalikes with different binders stay separate, and no name captures another.
5. Every new name pays for itself or holds work that has to keep its turn in the result, to make way for one that pays. Together they cost no more than they save, so with any options the result and its new names never cost more than the original. Each stands at the deepest safe point. That's judged on the result: a name that's used n times there saves n − 1 times the cost of its value as written there, and pays if that's more than 0 and at least the name cost. A new name that makes way for one of my lets is paid for by the copies that the let removes. With `reuses_names`, one repeat's savings may very rarely count toward two ways, so long as that total holds for the whole expression.
6. Inlining never turns work that ran once into work that runs many times. A trivial value doesn't count as work. That's one that is harmless, costs nothing in all, has at most three nodes once the trivial names in it are written out, and holds no let and no operator that binds a name.
7. With `reuses_names`, work that one of my names holds is never done again in that name's scope, unless it has effects or costs nothing.
8. After inlining, no name is left for a literal or a bare variable. A literal is an operator with no operands or names that's described as harmless, with cost 0.
9. Time and memory stay close to linear in the size of the expression, with `reuses_names` on or off.
10. If the search has to give up on some formula, the columns that have nothing to do with it are still named. The exception is when the naming has to start again, which may affect every column, since the total cost is judged on the whole expression.
11. With `reuses_names`, no let in my result has a bare variable for its value, whatever a chain's length or shape.

## Other rules that a user would notice
- Expressions that differ only in the names of their own bound variables are repeats. No algebra is tried, so `a + b` and `b + a` aren't.
- Without `reuses_names`, `name_repeats` keeps the user's lets and names. It doesn't reuse one for a repeat, or read one as its value.
- Work that can fail is shared from its first copy onward, and only if that copy is sure to run. So in `(if c then a/b else 0) + a/b` both stay. The same goes for harmless work when `lifts_from_conditions` is off, where a copy that's inside a new name for work that can fail counts from that name's place.
- Earlier work that can fail or has effects gets a name to make way for a repeat that can fail, even if it isn't repeated itself. If it needs a binder on the way, the repeat doesn't pass it.
- Names for work that can fail or has effects, or that holds such work, keep their order. So one is bound higher than its uses need if a later one has to be there.
- A name that makes way also replaces the later copies of its value, including those inside other work that would be moved aside. A few may be missed where repeats are inside each other.
- A name also counts as keeping its turn if a later new name holds a copy of its work and passes the first. So `list(narrow(x), heavy(narrow(x)), heavy(narrow(x)))` names `narrow(x)`, even if that's free.
- Repeats are weighed from the left and from the outside in, on the copies that are left by then. If some name then doesn't pay, the search starts again, knowing which ones did. The total is a gain, but not always the best possible one.
- Where one repeat is inside another and their names can't both earn their keep, at most one gets a name. A repeat that would save twice what its names cost is missed on those grounds only if naming it would leave another name unpaid.
- Repeats that pass the same earlier work split the price of its name, out of what's left once each has paid for its own. Savings elsewhere don't count toward it. A repeat whose value uses such a name counts as passing it, if its let comes before that work was due.
- A repeat may be missed if it barely pays.
- An `:always` operand that's listed after one of another kind is treated as conditional.
- `inline_names` writes a trivial value out at every use, even under a condition or a handler, or in a loop or a function. No other value moves into an operand that runs `:repeatedly`.
- A value that costs nothing but can fail or has effects isn't trivial, so `let a = narrow(x) in a + a` stays.
- Unused harmless lets go first, so `let a = (let u = heavy(x) in 1) in a + a` gives `1 + 1`. Trivial names go next, and the rest are judged on the uses that are left. So `let h = heavy(x) in let p = neg(h) in p + p` keeps `h`, and not `p`.
- It inlines a value that can fail or has effects only if its use is sure to be reached, with nothing but harmless work on the way.
- If a binder would capture an inlined variable, it's renamed, as `x` to `x_1`.
- Harmless work may change places with a failure, so a run that fails may do more or less of it than before.

With `reuses_names`:
- A let inside a piece of work is part of that work, so `heavy(let u = 1 in x)` is no copy of `heavy(x)`. But a name whose value is a let also holds that let's body. Once a long chain has used up its rounds, a let that can't fail may be read past, anywhere in the expression, and go with the copy that it's in.
- If work becomes a copy of such a name's whole value only once its aliases have gone, it may keep its lets around that name, as in `let n = 1 in p`, if their values cost nothing.
- Once the rounds are used up, a let of mine that turns out to be an alias of a new name may go without giving that name its spelling.
- A large table that's written out in the scope of my name for it may come back as that name, if it's part of a repeat whose other copies use the name.
- My lets move before any new name is chosen, so two columns that are alike keep one set of my names.
- A let that has moved also serves the copies that it couldn't have moved for, such as an earlier one under a condition. If another of my lets held that copy, the first one's spelling is kept.
- An earlier operand makes way for free if all that can fail or has effects in it is in my lets. Otherwise it gets one new name as a whole, with my lets inside it.
- A let whose value is harmless never has to make way, so it moves only if that saves something. Until then, work that uses its name stays under it.
