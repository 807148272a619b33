# Notes

## Open questions about the spec
- **May work that isn't repeated get a name?** In `c/d + a/b + a/b`, naming `a/b` alone would make it fail before `c/d` does. We name `c/d` too, ahead of it, if the saving pays for both names. Otherwise few repeats that can fail would ever be shared in a long formula. Work with effects is never moved aside like that.
- **May harmless work leave its condition?** The spec only forbids that for work that can fail, so by default it may. That shrinks the expression, but can add work to a run that takes none of those branches. An option turns it off.

## Rules that must always hold
1. My rewritten expression gives the same value, or the same failure, with the same effects in the same order.
2. Work that can fail is never lifted out of the condition, loop or handler that guards it.
3. Work with effects is never shared, and never dropped.
4. Every variable still means what it meant: lookalikes with different binders stay separate, and no name captures another.
5. A new name pays for itself, and stands at the deepest safe point.
6. Inlining never turns work that ran once into work that runs many times.
