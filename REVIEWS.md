# Reviews

## 2027-01-07, at 15dfb54
I found three bugs, all with `reuses_names: true`. None gives a wrong value, failure or effect. I found none in `inline_names`, or in naming with that option off.

In the cases below, `root` costs 10 and `/` costs 4, and both can fail. `heavy` costs 10, `+`, `list` and `sum` cost 1, literals and `array` cost 0, and all of those are harmless. `sum(i in n: body)` binds `i` in a body that runs repeatedly. `print` costs 1 and has effects. The other options are the defaults. Times are for an optimized build.

### Bug 1: a chain of lets in the scope of a like chain takes quadratic time
**Input:** two schedules of n steps that work out the same thing, where the second gives part of each step a name.

    let a1 = root(x) + x/y in let a2 = root(a1) + a1/y in … let an = … in
    let b1 = (let v = root(x) in v) + x/y in let b2 = (let v = root(b1) in v) + b1/y in … let bn = … in
    an + bn

**Right answer:** a result in about a second at most. README.md says that the time stays close to linear, "about two seconds for 100,000 lets", and that the rounds are limited.

**What it did:**

| n | Nodes | Time |
|-|-|-|
| 400 | 6,403 | 6 s |
| 800 | 12,803 | 29 s |
| 1,600 | 25,603 | 158 s |

At n = 1,600 it takes 0.03 s with the option off, 0.03 s without the `let v`, and 0.2 s if the chains are separate columns.

Another shape also takes four times as long for each doubling, and I don't know whether the cause is the same. Its steps alternate, each has an unused let, and it ends in `an + bn`. It takes 0.9 s for n = 500, 4 s for 1,000 and 17 s for 2,000.

    let a1 = (let u = sum(i in x: x) in root(x)) in let b1 = root(x) in
    let a2 = (let u = sum(i in a1: a1) in root(a1)) in let b2 = root(b1) in …

### Bug 2: a large constant that's both named and written out takes quadratic time and memory
**Input:** a table of n literals, which one column writes out and n others use by name.

    let k = array(0, 1, …, n − 1) in
    list(heavy(array(0, 1, …, n − 1)), heavy(k), … n times …, heavy(k), let r = a/b in r, root(x), root(x))

**Right answer:** a result with four lets, in a fraction of a second and with little memory, for the same reason as in bug 1.

**What it did:** it gave those four lets, but at this price.

| n | Nodes | Time | Memory |
|-|-|-|-|
| 1,000 | 4,014 | 3.5 s | 0.3 GB |
| 2,000 | 8,014 | 14 s | 1.1 GB |
| 4,000 | 16,014 | 103 s | 4.2 GB |

At n = 4,000 it takes 0.02 s with the option off, and 0.06 s if the first column says `heavy(k)` too.

### Bug 3: a new name that neither pays nor has to make way
**Input:** `list(print(a/b), let p = heavy(a/b) in p + 1, heavy(a/b))`

**Right answer:** `let t1 = a/b in let p = heavy(t1) in list(print(t1), p + 1, p)`. Once `a/b` has a name, p's value is harmless, so nothing has to keep its turn ahead of it. Rule 5 in NOTES.md says that every new name pays or makes way, judged on the result. README.md says that work makes way if it "has to keep its turn ahead of a repeat that can fail".

**What it did:** `let t1 = a/b in let t2 = print(t1) in let p = heavy(t1) in list(t2, p + 1, p)`. The name t2 costs 1 and saves nothing. The same happens with `root(a/b)` or `(a/b)/c` in place of `print(a/b)`. With the option off, or without `let p`, `print` gets no name. About one in 800 of my random expressions with several columns got such a name.

### For the owner to decide
README.md or NOTES.md allows each of these. I tried them, and a user could mind.
- **An operator's own names can be respelled.** Inlining `let a = x in sum(x in n: a + x)` gives `sum(x_1 in n: x + x_1)`. README.md suggests such names for things like the current row, and a description can't say that a spelling matters, as a column's does. Should it be able to?
- **A run can do work that it used to skip.** By default, `list(if c then heavy(x) else 0, if d then heavy(x) else 0)` works out `heavy(x)` even if both tests are false. You've settled this default, and `lifts_from_conditions: false` stops it.
- **Named constants still hide repeats from `reuses_names`.** `list(let n = 12 in heavy(r/n) + n, let n = 12 in heavy(r/n) * n)` is unchanged, unless `inline_names` is called first. But that also inlines the user's names that are used once.

### What I tried
- Several hundred thousand random expressions through both calls, with my own caller, interpreter and checks of the rules. They had conditions, handlers, loops, binders that hide each other, and each option. Costs and name costs went from 0 to the largest. No call panicked, and none changed a value, a failure or an effect.
- On those, I checked that each name pays or makes way, that harmless ones are as deep as NOTES.md asks, that no work is done again in its name's scope, that no alias or trivial name is left, and that inlining twice changes nothing more.
- Up to 1,500 unrelated columns named together, against each one named alone. The total cost was never more than 1% worse.
- About 40 large shapes by hand and thousands of generated chains, for how the time grows. Expressions that are 1,500,000 levels deep work with `inline_names`, and with `reuses_names` off.
- An empty prefix, prefixes that collide with the user's names, non-ASCII names, operators with no operands, and wrong descriptions.
