# Reviews

## 2027-01-07, at 15dfb54
I found three bugs, all with `reuses_names: true`. None gives a wrong value, failure or effect. I found none in `inline_names`, or in naming with that option off.

In the cases below, `root` costs 10 and `/` costs 4, and both can fail. `heavy` costs 10, `+`, `list` and `sum` cost 1, literals and `array` cost 0, and all of those are harmless. `sum(i in n: body)` binds `i` in a body that runs repeatedly. `print` costs 1 and has effects. The other options are the defaults. Times are for an optimized build.

### Bug 1: a chain of lets in the scope of a like chain takes quadratic time
**Input:** two schedules of n steps that work out the same thing, where the second gives part of each step a name.

    let a1 = root(x) + x/y in let a2 = root(a1) + a1/y in … let an = … in
    let b1 = (let v = root(x) in v) + x/y in let b2 = (let v = root(b1) in v) + b1/y in … let bn = … in
    an + bn

**Right answer:** a result in about a second at most. README.md says that the time stays close to linear, "about two seconds for 100,000 lets", and that the rounds are limited.

**What it did:**

| n | Nodes | Time |
|-|-|-|
| 400 | 6,403 | 6 s |
| 800 | 12,803 | 29 s |
| 1,600 | 25,603 | 158 s |

At n = 1,600 it takes 0.03 s with the option off, 0.03 s without the `let v`, and 0.2 s if the chains are separate columns.

Another shape also takes four times as long for each doubling, and I don't know whether the cause is the same. Its steps alternate, each has an unused let, and it ends in `an + bn`. It takes 0.9 s for n = 500, 4 s for 1,000 and 17 s for 2,000.

    let a1 = (let u = sum(i in x: x) in root(x)) in let b1 = root(x) in
    let a2 = (let u = sum(i in a1: a1) in root(a1)) in let b2 = root(b1) in …

### Bug 2: a large constant that's both named and written out takes quadratic time and memory
**Input:** a table of n literals, which one column writes out and n others use by name.

    let k = array(0, 1, …, n − 1) in
    list(heavy(array(0, 1, …, n − 1)), heavy(k), … n times …, heavy(k), let r = a/b in r, root(x), root(x))

**Right answer:** a result with four lets, in a fraction of a second and with little memory, for the same reason as in bug 1.

**What it did:** it gave those four lets, but at this price.

| n | Nodes | Time | Memory |
|-|-|-|-|
| 1,000 | 4,014 | 3.5 s | 0.3 GB |
| 2,000 | 8,014 | 14 s | 1.1 GB |
| 4,000 | 16,014 | 103 s | 4.2 GB |

At n = 4,000 it takes 0.02 s with the option off, and 0.06 s if the first column says `heavy(k)` too.

### Bug 3: a new name that neither pays nor has to make way
**Input:** `list(print(a/b), let p = heavy(a/b) in p + 1, heavy(a/b))`

**Right answer:** `let t1 = a/b in let p = heavy(t1) in list(print(t1), p + 1, p)`. Once `a/b` has a name, p's value is harmless, so nothing has to keep its turn ahead of it. Rule 5 in NOTES.md says that every new name pays or makes way, judged on the result. README.md says that work makes way if it "has to keep its turn ahead of a repeat that can fail".

**What it did:** `let t1 = a/b in let t2 = print(t1) in let p = heavy(t1) in list(t2, p + 1, p)`. The name t2 costs 1 and saves nothing. The same happens with `root(a/b)` or `(a/b)/c` in place of `print(a/b)`. With the option off, or without `let p`, `print` gets no name. About one in 800 of my random expressions with several columns got such a name.

### For the owner to decide
README.md or NOTES.md allows each of these. I tried them, and a user could mind.
- **An operator's own names can be respelled.** Inlining `let a = x in sum(x in n: a + x)` gives `sum(x_1 in n: x + x_1)`. README.md suggests such names for things like the current row, and a description can't say that a spelling matters, as a column's does. Should it be able to?
- **A run can do work that it used to skip.** By default, `list(if c then heavy(x) else 0, if d then heavy(x) else 0)` works out `heavy(x)` even if both tests are false. You've settled this default, and `lifts_from_conditions: false` stops it.
- **Named constants still hide repeats from `reuses_names`.** `list(let n = 12 in heavy(r/n) + n, let n = 12 in heavy(r/n) * n)` is unchanged, unless `inline_names` is called first. But that also inlines the user's names that are used once.

### What I tried
- Several hundred thousand random expressions through both calls, with my own caller, interpreter and checks of the rules. They had conditions, handlers, loops, binders that hide each other, and each option. Costs and name costs went from 0 to the largest. No call panicked, and none changed a value, a failure or an effect.
- On those, I checked that each name pays or makes way, that harmless ones are as deep as NOTES.md asks, that no work is done again in its name's scope, that no alias or trivial name is left, and that inlining twice changes nothing more.
- Up to 1,500 unrelated columns named together, against each one named alone. The total cost was never more than 1% worse.
- About 40 large shapes by hand and thousands of generated chains, for how the time grows. Expressions that are 1,500,000 levels deep work with `inline_names`, and with `reuses_names` off.
- An empty prefix, prefixes that collide with the user's names, non-ASCII names, operators with no operands, and wrong descriptions.

## 2027-01-07, second review, at e71270f
I found two more bugs, both in which repeats get names. Neither changes a value, a failure or an effect. I found none in `inline_names`. The code hasn't changed since the review above, so its three bugs are still open.

The operators are as above. Also, `random()` costs 1 and has effects, `check` costs 1 and can fail, and `*` and `if` cost 1 and are harmless. A result's cost includes its new names.

### Bug 4: one small formula keeps unrelated columns from sharing their work
**Input:** `list(A, B)`, with `name_cost: 2` and the other options at their defaults. The two columns have no work in common.

    A = list(random(), random(), random(), root(x), root(y), root(z), root(x), root(y), root(z))
    B = list(list(a + b, heavy(a + b), heavy(a + b)),
             print(list(a + b, heavy(a + b), heavy(a + b))), root(c), root(c))

**Right answer:** A gets the six names that it gets without B: three for the roots, and three that make way. They cost 12 and save 30. README.md lets a group be missed if it "saves less than twice what its names cost", and this one saves more. Its other exception is for "an expression that's built so that each name's loss undoes the next", of which it says that "we know of no input that needs the twelfth" search. B is an ordinary formula of 30 nodes, with no such chain.

**What it did:** A got no names at all, and works out each root twice. It's the same with B first. One B also does this to every such column of a large report, with `reuses_names` on or off. Here there are 1,000 columns `if q then A else 0`, each with its own x, y and z:

| Input | Cost before | Cost after | Names | Time |
|-|-|-|-|-|
| The 1,000 columns | 65,001 | 47,001 | 6,000 | 0.03 s |
| The same, and one B | 65,071 | 65,034 | 4, all in B | 0.3 s |

Single repeats that save less than twice their cost are lost too, such as 1,000 columns that each have work of cost 3 twice. Twelve random reports of 300 columns came out 1% to 10% dearer with one B added. B does no harm at a name cost of 1, 3, 4 or 5, and I found no such formula for the default options.

### Bug 5: with `reuses_names`, the new names together cost more than they save
**Input,** with `reuses_names: true` and the other options at their defaults:

    list(random(),
         list(random(), random(),
              let a = list(random(), random(), check(x)) in list(a, let b = check(x) + 1 in b + check(x)),
              check(x) + 1),
         check(x))

**Right answer:** a result that costs no more than the input's 17, as it does with the option off. Rule 5 in NOTES.md lets savings count toward two ways only "so long as the new names together never cost more than they save", which is the owner's own condition in TICKET.md. README.md says that "the result and its new names never cost more than the original".

**What it did:** it made six names, which cost 6. They save 4 on `check(x)`, and b saves 1, so the result costs 18.

    let t1 = random() in let t2 = random() in let t3 = random() in let t4 = random() in let t5 = random() in
    let t6 = check(x) in let a = list(t4, t5, t6) in
    list(t1, let b = t6 + 1 in list(t2, t3, list(a, b + t6), b), t6)

The loss can be larger. With `root` for `check`, `name_cost: 10`, and only one `random()` on the second line, the cost goes from 61 to 70. A nested case of 85 nodes went from 133 to 192, at a name cost of 8. It's rare: plain random expressions never showed it, and it took a search that made them harder step by step.

### For the owner to decide
**Turning `reuses_names` on can lose a large repeat that's shared with it off.** README.md allows this, under "A repeat outside a name's scope may be missed". But it doesn't say that the option can make a result worse, and in both of these the option itself puts the name in the repeat's way. Should it ever give a dearer result than leaving it off?
- `list(list(print(a + b), root(x), let s = a + b in s * s), root(x))` costs 26. It comes to 18 with the option off, and 25 with it on, where s moves up to save 1 and `root(x)` is then worked out twice.
- `list(heavy(if c then a/b else 0), let r = a/b in heavy(if c then a/b else 0) + r)` costs 36. It comes to 22 with the option off, and 32 with it on, where `heavy` is worked out twice.

### What I tried
- Over ten million calls, most on expressions that were changed step by step to need ever more searches, rounds or tries, or to do worse under one option than another. I counted those in a scratch copy, and saw each bug above again in the package as it's committed. My own interpreter found no changed value, failure or effect, and no call panicked or hung. The operators included handlers, loops, and ones that bind names in operands that always run.
- On those, that a run in which nothing fails does no more work than before, after inlining or with `lifts_from_conditions` off. It never did more.
- Formulas written out in full from a known set of shared steps, of up to 80,000 nodes, at seven name costs. None took much over half a second, or cost more than 1.7 times what the result for another name cost would have.
- Naming a result again. What a second call found, in the cases that I read, were misses that README.md or NOTES.md allows.
- Expressions that are 1,000,000 levels deep with `reuses_names` on. They work, and the time is close to linear.
- Many rounds together with many rivals, to multiply the limits on each. The worst took 4 s for 2,720 nodes, against 0.01 s with the option off. I don't count that as a bug.
