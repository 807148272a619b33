# subexpr
A Stet package that finds repeated work in your expression trees and gives it local names at safe places, and that inlines needless names again. The rewritten expression gives the same value, failure and effects.

    x / sqrt(x*x + y*y) + y / sqrt(x*x + y*y)   =>   let t1 = sqrt(x*x + y*y) in x / t1 + y / t1

Add it to a project with `stet add DIR local/subexpr`, where DIR is this folder. You supply a type of operators, and a function that describes them:

```stet
import local/subexpr { Description, Expr, Operand }

type Op = number(Int) | add | divide | if_nonzero

fn describe(op: Op) -> Description {
  match op {
    :number(_) => Description { behavior: :harmless, cost: 0 }
    :add => Description { behavior: :harmless }
    :divide => Description { behavior: :can_fail, cost: 4 }
    :if_nonzero => Description {
      behavior: :harmless,
      operands: [Operand { timing: :always }, Operand { timing: :conditionally }],
    }
  }
}

fn call(op: Op, take operands: List<Expr<Op>>) -> Expr<Op> { :apply(op, [], operands) }

test "a division is shared, and stays behind its test" {
  y = Expr<Op>.variable("y")
  t1 = Expr<Op>.variable("t1")
  zero = call(:number(0), [])
  ratio = call(:divide, [:variable("x"), y])

  // if y then x/y + x/y else 0   =>   if y then (let t1 = x/y in t1 + t1) else 0
  formula = call(:if_nonzero, [y, call(:add, [ratio, ratio]), zero])
  expect subexpr.name_repeats(formula, describe)
    == call(:if_nonzero, [y, :let("t1", ratio, call(:add, [t1, t1])), zero])

  expect subexpr.inline_names(:let("t1", ratio, t1), describe) == ratio
}
```

demo/main.stet is a whole program, with an operator that binds a variable and one that has effects.

| Call | What it does |
|-|-|
| `name_repeats(expr, describe, options)` | Binds each worthwhile repeat to a fresh name, at the deepest safe point. `options` may be left out. |
| `inline_names(expr, describe)` | Inlines names that are used once, where that's safe, and those whose values are trivial. Removes unused ones that are harmless. |

Both fail with `NameMismatch` if an operator has a name that its description doesn't bind, or lacks one that's bound in an operand that it has. There's no limit on size or depth, and the time is close to linear: about a second for 700,000 nodes. If some names turn out not to pay, `name_repeats` searches again, which usually makes that two to five seconds. It searches at most sixteen times, and if repeats are inside each other it may try up to sixteen times more to add those that it missed. An expression of up to 200,000 nodes may get further tries, which take no longer in all than one for that many nodes. Each use of an operator also takes time for the entries of its description that it uses.

| Option | Default | Meaning |
|-|-|-|
| `name_cost` | 1 | What a name costs. One that's used n times saves n − 1 times the cost of its value, as that's written in the result. It pays if that's more than 0, and at least this. |
| `lifts_from_conditions` | true | Harmless work may leave a branch or a loop to be shared. If it's false, a run in which nothing fails never does more work than before. |
| `prefix` | `"t"` | New names are this and a number. |
| `reuses_names` | false | Your own lets serve as names for repeats, as "Reusing your names" says below. |

## Which repeats get names
Every new name pays for itself, or makes way for one that does, and together they cost no more than they save. Work makes way if it can fail or has effects, and has to keep its turn ahead of a repeat that can fail:

    list(random(), c/d, root(x), root(x))   =>   let t1 = random() in let t2 = c/d in let t3 = root(x) in list(t1, t2, t3, t3)

Repeats that are held up by the same work are weighed together. They're shared if each pays for its own name, and what's left over among them covers the names that make way. The choice isn't always the best possible one:
- A group may be missed if it saves less than twice what its names cost, or if its repeats are held up by different work.
- Savings count as they're written in the result. So where one repeat is inside another, and the inner one has further copies, a name for one can keep the other's from paying. Then one of them may be missed, and rarely both. But one that would save twice what its names cost is missed only if naming it would leave another name unpaid. In an expression with very many such repeats, the tries can run out first.
- New groups are looked for in the first four searches, so one is missed if its repeats' earlier copies were out of reach that many times over.
- A few formulas never settle, such as one in which each name's loss undoes the next. The ninth search gives up the groups in such a formula, and the thirteenth all of its names, though those that save twice their cost are then tried again. That reaches only the names that fail, and those that are tied to one by being inside a repeat or sharing a way. Other columns keep theirs. If the sixteenth search failed too you'd get few names or none, but we know of no input that needs more than thirteen.

## Reusing your names
If your expressions come with lets of their own, pass `Options { reuses_names: true }`:

    list(let d = root(x) in let p = heavy(d) in p + d,
         let e = root(x) in let q = heavy(e) in q + 1)
    =>   let d = root(x) in let p = heavy(d) in list(p + d, p + 1)

- **A name means its value,** so `heavy(d)` and `heavy(root(x))` are repeats. A name whose value has effects stands only for itself, as does one that an operator binds.
- **In the body of your let, a copy of its value becomes its name,** under any condition, loop or handler, and whatever `name_cost` is. The largest copy goes first, and one that costs nothing as it's written stays.
- **Your let moves up to reach other copies,** within the same limits as a new name. That's free, so it only has to save something. If several of your lets hold the copies, the first is kept.
- **Your let makes way for free.** New names that make way for it are paid for by the copies that it removes.
- **A let whose value is a bare variable goes.** Your other lets stay, unless they're inside a copy that goes.
- **Your names keep their spelling,** unless one would capture a variable. Then `r` becomes `r_1`.

**The option can give a dearer result than leaving it off,** since one of your names can get in the way of a repeat. Here `root(x)` costs 10, and is shared with the option off. With it on, `s` moves up to save 1, and `root(x)` can't pass the work that uses it. So the cost goes from 26 to 25, where it would have gone to 18. If that matters, try both.

    list(list(print(a + b), root(x), let s = a + b in s * s), root(x))
    =>   list(let s = a + b in list(print(s), root(x), s * s), root(x))

The time stays close to linear: about two seconds for 100,000 lets that each use the one before twice. Lets move in rounds, each of which takes about as long again, or a little more. The limits are:
- If its lets have to move, as they do between separate columns, a chain of lets that are each built on the one before is followed for six rounds, and each round takes one link at least. A smaller expression gets more: 200,000 divided by its number of nodes. If one chain has to wait for another, they share those rounds.
- No limit leaves an alias, or a copy in the scope of your name for it. So a chain in the scope of a like chain is merged at any length, for as long as each step is a copy once the copies inside it have become names and the aliases have gone.
- Steps that differ in any other let may stay apart, even if it can't fail. So `let a = sum(i in x: heavy(i)) in let b = sum(i in x: let v = heavy(i) in v) in a + b` is unchanged, as is a long chain of such steps.
- A repeat outside a name's scope may be missed if that name's let can't move, or saves nothing by moving. So in `list(let n = 1 in heavy(n), heavy(1))` both stay, unless you call `inline_names` first. A repeat may also be missed if it would have to pass work that uses such a name.
- Very rarely, a repeat or a move is missed where it's inside another, or where one of your names holds work that can fail but costs nothing.
- Very rarely, the rounds end with new names that cost more in all than they save, or with one that has no purpose and can't be taken back. The naming then starts again, and no new name makes way for one of your lets, nor any of those for a new name. The total is judged on the whole expression, so that can affect every column.

## Inlining trivial names
`inline_names` writes a trivial value out at every use, even under a condition or a handler, or in a loop or a function. So columns that each name their constants can share their work, if you inline first:

    list(let n = 12 in heavy(r/n) + n, let n = 12 in heavy(r/n) * n)
    inline_names   =>   list(heavy(r/12) + 12, heavy(r/12) * 12)
    name_repeats   =>   let t1 = heavy(r/12) in list(t1 + 12, t1 * 12)

A value is trivial if it's harmless, costs nothing in all, has at most three nodes, and holds no let and no operator that binds a name. Each variable and each operator is one node. So a bare variable is trivial, and so are `12` and `neg(1)` if you give them `cost: 0`. A value that can fail or has effects never is, whatever it costs.

The nodes are counted once the trivial names in the value are written out, so a chain of them can't blow up:

    let a = neg(1) in let b = neg(a) in let c = neg(b) in list(a, b, c, c)
    =>   let c = neg(neg(neg(1))) in list(neg(1), neg(neg(1)), c, c)

Other names are judged on the uses that are left.

## Describing your operators
An `Expr` is a variable, a `let`, or one of your operators with the names that it binds and its operands. A `let` evaluates its value first, and exactly once. Two operators are the same if they're `==`, and they have to work as a Map's keys, so keep a float literal as its bits or its text.

| Your operator | Its description |
|-|-|
| A literal | `:harmless`, with `cost: 0` |
| Division, checked arithmetic, or anything that may not finish | `:can_fail` |
| Printing, a random number, reading what can change, or a call that might do those | `:has_effects` |
| `if`, `and`, `coalesce` | The first operand runs `:always`, and the rest `:conditionally` |
| `try … catch` | Even the first operand runs `:conditionally`, since its failure is caught |
| A loop, a lambda or an aggregate | Its body runs `:repeatedly`, and `binds` the operator's names by position |

The package has to trust the description. Each operand has to be an expression that a variable could stand for, so give a `CASE` its conditions and results directly, with no node for a `WHEN`. If an operand depends on something that its operator sets up, such as the current row, make that a name which the operator binds. Such a name may be respelled to avoid a capture, as `row` to `row_1`, so read it from the result and don't rely on its spelling.

## What's proved, checked and tested
That the value, the failure and the effects stay the same is checked on every call, and not proved. Your expression is read into a tree, rewritten, checked and written back, so reading and writing lie outside that check.

**Checked on every call** of either function, by comparing the tree before with the tree after. If a check ever failed, that would be a bug in the package, and the call would panic and give no answer.
- Writing out the names that were added or removed makes the two the same, with every variable in scope and tied to the same binder. So each replaced copy is inside its let, and means what the let's value does.
- Work that can fail or has effects is never dropped or added. It first runs under the same conditions, loops and handlers, and in the same order.
- Work with effects is never shared or copied.
- With `reuses_names`, each step is checked in this way. A name may then also replace work that's the same once names are read as their values, if it's in scope there and the work has no effects. So may a name for work that differs only in lets that can't fail there. And a name with no purpose may be written out past work that has been done before, which can't fail again. The check works those out for itself. Where a copy is one only once others inside it have been replaced, the check is told of each of those, and checks them in turn.
- With `reuses_names`, no let in the result has a bare variable for its value.
- The result of `name_repeats` and its new names cost no more than the original.
- Whatever `inline_names` copies, or moves into a loop, is trivial as it stands in the result. The check works that out for itself.

That these add up to the same behavior is only tested: rewrites are made at random with no regard for safety, and those that pass have to agree with the original in a plain interpreter.

`name_repeats` also weighs each result before it's returned, and searches again unless every name pays or is paid for. That weighing of each name is part of the search, and is only tested.

**Proved,** for calls that return. These are about single steps inside the package. None says that a repeat is found, that a needless name goes, or that the names in your result pay.
- **Your descriptions are read as you wrote them.** Each operand gets the timing and the bound names that you list, except that an `:always` one after another kind counts as conditional.
- **The tree keeps track of what's inside what,** and of the innermost condition and loop around each piece of work.
- **No failure or effect is overlooked in the tree.** Work counts as able to fail, or as having effects, if any operator in it does.
- **Two of inlining's steps touch only harmless values:** the one that removes unused names, and the one that inlines harmless names that are used once. They choose to put a value only where its own name stood, in the same loop. Counting the uses, making those changes, and inlining trivial values and those that aren't harmless, are checked and tested.
- **The sum for one repeat is right.** Given its number of copies, their cost and a number of names, it's judged worthwhile exactly when it saves work and the names cost no more than it saves. Counting those, splitting the price of names that make way, and choosing among repeats are only tested.
- **A made-up name is like no other:** none in the tree, and no other that the package makes up. That your own names are respelled when they would capture a variable, and only then, is only tested.

That the tree has your operators, operands and names in the right places is only tested.

**Only tested,** on random expressions of up to about a thousand nodes, with every kind of operator in the table above:
- A plain interpreter gives the same value, failure and effects before and after each call, and no check fails.
- Reading ties each variable to the right binder, and writing captures none.
- On smaller expressions, the same holds for operators whose descriptions are made up at random, and those are refused only when their names don't match.
- On the smaller expressions, inlining leaves no name for a literal, a bare variable or any other trivial value. Its answer is the same as if a plain model had written those out first.
- Each new name pays or makes way for one that does, and together they cost no more than they save. On the smaller expressions, none that doesn't pay could be written out and keep its turn, apart from the case in NOTES.md.
- Columns that only just pay for their names cost the same beside each of five formulas that are hard to name.
- With `reuses_names`, on the smaller expressions: no work is done again in the scope of a name of yours that holds it, and no let stops short of a copy that it could reach for half of what that saves. The first also holds if the rounds are cut short, and pairs of chains of many shapes are then merged whole, where the lets that they differ in all become aliases. Which spelling is kept, and the exact price of a way for your let, are tested only on examples.
- On the smaller expressions, each repeat that's left and would save twice its cost is given a name, to see that another would then go unpaid. Where repeats share a way, the package's own weighing is the judge of that.
- On the smaller expressions and without `reuses_names`, names are as deep as their uses and their order allow. No worthwhile repeat or group is missed, apart from the cases above and in NOTES.md, and no name stays that could safely be inlined.

Three scripts also run expressions that are 100,000 levels deep, or that wide, or that bind that many names at once or in a chain, within limits on time and memory. Three more run reports with large tables and long schedules, some of whose shapes are drawn at random. Time and memory are only tested in that way.
