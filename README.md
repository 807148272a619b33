# subexpr
Generated formulas and queries often spell out the same calculation many times. This Stet package finds that repeated work in your expression trees, and gives it a local name so that it's done once:

    x / sqrt(x*x + y*y) + y / sqrt(x*x + y*y)   =>   let t1 = sqrt(x*x + y*y) in x / t1 + y / t1

It also does the reverse, and inlines names that aren't needed. Either way, the rewritten expression gives the same value, the same failure and the same effects. The operators are your own, so it works for any language that you can describe to it.

## Naming repeats
Add the package to your project with `stet add DIR local/subexpr`, where DIR is this folder. Then write a type for your operators and a function that describes them, and call `name_repeats`. Save this as src/main.stet:

```stet
import local/subexpr { Description, Expr, Operand }

type Op = add | divide | if_nonzero

fn describe(op: Op) -> Description {
  match op {
    :add => Description { behavior: :harmless }
    :divide => Description { behavior: :can_fail, cost: 4 }
    // The test always runs. The last entry describes both branches.
    :if_nonzero => Description {
      behavior: :harmless,
      operands: [Operand { timing: :always }, Operand { timing: :conditionally }],
    }
  }
}

fn call(op: Op, take operands: List<Expr<Op>>) -> Expr<Op> { :apply(op, [], operands) }

fn show(expr: Expr<Op>) -> Text {
  match expr {
    :variable(name) => name
    :let(name, value, body) => "let {name} = {show(value)} in {show(body)}"
    :apply(op, _, operands) => "{op}({operands.map(show).join(", ")})"
  }
}

fn main() {
  x = Expr<Op>.variable("x")
  y = Expr<Op>.variable("y")
  ratio = call(:divide, [x, y])
  formula = call(:if_nonzero, [y, call(:add, [ratio, ratio]), x])

  Console.print(show(formula))
  Console.print(show(subexpr.name_repeats(formula, describe)))
}
```

`stet run` prints the formula before and after. The division is now done once, and it stays behind the test that guards it:

    if_nonzero(y, add(divide(x, y), divide(x, y)), x)
    if_nonzero(y, let t1 = divide(x, y) in add(t1, t1), x)

demo/main.stet is a longer program, with an operator that binds a variable and one that has effects.

### Describing your operators
An `Expr` is a variable, a `let`, or one of your operators with the names that it binds and its operands. A `let` evaluates its value first, and exactly once. Two operators are the same if they're `==`, and they have to work as a Map's keys, so keep a float literal as its bits or its text.

| Your operator | Its description |
|-|-|
| A literal | `:harmless`, with `cost: 0` |
| Division, checked arithmetic, or anything that may not finish | `:can_fail` |
| Printing, a random number, reading what can change, or a call that might do those | `:has_effects` |
| `if`, `and`, `coalesce` | The first operand runs `:always`, and the rest `:conditionally` |
| `try … catch` | Even the first operand runs `:conditionally`, since its failure is caught |
| A loop, a lambda or an aggregate | Its body runs `:repeatedly`, and `binds` the operator's names by position |

An `:always` operand that's listed after one of another kind is treated as conditional.

The package has to trust your descriptions. Each operand has to be an expression that a variable could stand for, so give a `CASE` its conditions and results directly, with no node for a `WHEN`. If an operand depends on something that its operator sets up, such as the current row, make that a name which the operator binds.

A call fails with `NameMismatch` if an operator has a name that its description doesn't bind, or lacks one that's bound in an operand that it has.

### Which repeats get names
Each worthwhile repeat is bound to a fresh name, at the deepest safe point. A name that's used n times saves n − 1 times the cost of its value, as that's written in the result. It *pays* if that's more than 0, and at least the cost of a name. Together the new names never cost more than they save.

Some work gets a name even though it isn't repeated. If it can fail or has effects, it has to keep its turn ahead of a repeat that can fail, so it *makes way*:

    list(random(), c/d, root(x), root(x))
    =>   let t1 = random() in let t2 = c/d in let t3 = root(x) in list(t1, t2, t3, t3)

Repeats that are held up by the same work are weighed as a group. They're shared if each pays for its own name, and what's left over among them covers the names that make way.

### Options
You can pass `Options` as a third argument, as in `name_repeats(formula, describe, Options { name_cost: 5 })`.

| Option | Default | Meaning |
|-|-|-|
| `name_cost` | 1 | This is what a new name costs, in the unit of your operators' costs. |
| `lifts_from_conditions` | true | Harmless work may leave a branch or a loop to be shared. If this is false, a run in which nothing fails never does more work than before. |
| `prefix` | `"t"` | New names are this and a number. |
| `reuses_names` | false | Your own lets serve as names for repeats. If this is false, they stay as they are, and none is reused or read as its value. |

### Reusing your names
If your expressions come with lets of their own, pass `Options { reuses_names: true }`:

    list(let d = root(x) in let p = heavy(d) in p + d,
         let e = root(x) in let q = heavy(e) in q + 1)
    =>   let d = root(x) in let p = heavy(d) in list(p + d, p + 1)

- **A name means its value,** so `heavy(d)` and `heavy(root(x))` are repeats. A name whose value has effects stands only for itself, as does one that an operator binds.
- **In the body of your let, a copy of its value becomes its name,** under any condition, loop or handler, and whatever `name_cost` is. The largest copy goes first, and one that costs nothing as it's written stays.
- **Your let moves up to reach other copies,** within the same limits as a new name. That's free, so it only has to save something. If several of your lets hold the copies, the first is kept.
- **Your let makes way for free.** New names that make way for it are paid for by the copies that it removes.
- **An alias goes,** which is a let whose value is a bare variable. Your other lets stay, unless they're inside a copy that goes.

## Inlining names
`inline_names(expr, describe)` inlines each name that's used once, where that's safe, and removes each unused one whose value is harmless. It takes the same descriptions as `name_repeats`, and fails in the same way.

It also writes a *trivial* value out at every use, even under a condition or a handler, or in a loop or a function. No other value moves into an operand that runs `:repeatedly`. So columns that each name their constants can share their work, if you inline first:

    list(let n = 12 in heavy(r/n) + n, let n = 12 in heavy(r/n) * n)
    inline_names   =>   list(heavy(r/12) + 12, heavy(r/12) * 12)
    name_repeats   =>   let t1 = heavy(r/12) in list(t1 + 12, t1 * 12)

A value is trivial if it's harmless, costs nothing in all, has at most three nodes, and holds no let and no operator that binds a name. Each variable and each operator is one node. So a bare variable is trivial, and so are `12` and `neg(1)` if you give them `cost: 0`. A value that can fail or has effects is never trivial, whatever it costs, so `let a = narrow(x) in a + a` stays even if that check is free.

The nodes are counted once the trivial names in the value are written out, so a chain of them can't blow up:

    let a = neg(1) in let b = neg(a) in let c = neg(b) in list(a, b, c, c)
    =>   let c = neg(neg(neg(1))) in list(neg(1), neg(neg(1)), c, c)

Other names are judged on the uses that are left.

## Limits and warnings
**One of your names may be respelled.** Both calls keep your spellings, unless a name would capture a variable. Then `row` becomes `row_1`. That goes for the names that your operators bind too, so read those from the result.

**There's no limit on size or depth, and the time is close to linear.**
- A call takes about a second for 700,000 nodes. If some names turn out not to pay, `name_repeats` usually takes two to five seconds for that many, and the hardest formulas take longer.
- A hard expression of fewer than 200,000 nodes may get extra time, which is no more than one further try at an expression of that size would take.
- With `reuses_names`, 100,000 lets that each use the one before twice take about two seconds. If lets have to move, each round of moves takes about as long again, or a little more.
- Each use of an operator also takes time for the entries of its description that it uses.

**The names aren't always the best possible choice.** The result is still right, but some work may be left repeated:
- A repeat may be missed if it barely pays. A group may be missed if it saves less than twice what its names cost, or if its repeats are held up by different work.
- Where one repeat is inside another, and the inner one has further copies, a name for one can keep the other's from paying. Then one of them may be missed, and rarely both. A repeat that would save twice what its names cost is missed on those grounds only if naming it would leave another name unpaid, or if the expression has very many such repeats.
- A group may be missed if its repeats have earlier copies that can't be shared, in about four separate places.
- In a few formulas, the loss of each name keeps the next from paying. Such a formula may lose its groups, or all of its names but those that save twice their cost. Columns that have nothing to do with it keep their names. In the worst case the whole expression would get few names or none, but we know of no input that does that.

**`reuses_names` can give a dearer result than leaving it off,** since one of your names can get in the way of a repeat. Here `root(x)` costs 10, and is shared with the option off. With it on, `s` moves up to save 1, and `root(x)` can't pass the work that uses it. So the cost goes from 26 to 25, where it would have gone to 18. If that matters, try both.

    list(list(print(a + b), root(x), let s = a + b in s * s), root(x))
    =>   list(let s = a + b in list(print(s), root(x), s * s), root(x))

**`reuses_names` has some limits of its own:**
- A long chain of lets, in which each is built on the one before, may be only partly shared between separate columns. Lets move in *rounds*, and each round shares one link at least. An expression gets six rounds, or 200,000 divided by its number of nodes if that's more. If one chain has to wait for another, they share those rounds.
- A chain that's in the scope of a like chain has no such limit. It's merged at any length, for as long as each step is a copy once the copies inside it have become names and the aliases have gone. No limit leaves an alias, or a copy in the scope of your name for it.
- Steps that differ in any other let may stay apart, even if it can't fail. So `let a = sum(i in x: heavy(i)) in let b = sum(i in x: let v = heavy(i) in v) in a + b` is unchanged, as is a long chain of such steps.
- A repeat outside a name's scope may be missed if that name's let can't move, or saves nothing by moving. So in `list(let n = 1 in heavy(n), heavy(1))` both stay, unless you call `inline_names` first. A repeat may also be missed if it would have to pass work that uses such a name.
- Very rarely, a repeat or a move is missed where it's inside another, or where one of your names holds work that can fail but costs nothing.
- Very rarely, a naming has to start again, because its new names cost more than they save or one of them has no purpose. Then no new name makes way for one of your lets, nor any of those for a new name, so less may be shared. That can affect every column.

## What's proved, checked and tested
The main promise, that the value, the failure and the effects stay the same, is checked on every call and is not proved. Your expression is read into a tree, rewritten, checked and written back, so reading and writing lie outside that check.

### Proved
These hold for calls that return, and each is about a single step inside the package. None says that a repeat is found, that a needless name goes, or that the names in your result pay.
- **Your descriptions are read as you wrote them.** Each operand gets the timing and the bound names that you list, except that an `:always` one after another kind counts as conditional.
- **The tree keeps track of what's inside what,** and of the innermost condition and loop around each piece of work.
- **No failure or effect is overlooked in the tree.** Work counts as able to fail, or as having effects, if any operator in it does.
- **Two of inlining's steps touch only harmless values:** the one that removes unused names, and the one that inlines harmless names that are used once. They choose to put a value only where its own name stood, in the same loop. Counting the uses, making those changes, and inlining trivial values and those that aren't harmless, are checked and tested.
- **The sum for one repeat is right.** Given its number of copies, their cost and a number of names, it's judged worthwhile exactly when it saves work and the names cost no more than it saves. Counting those, splitting the price of names that make way, and choosing among repeats are only tested.
- **A made-up name is like no other:** none in the tree, and no other that the package makes up. That your own names are respelled when they would capture a variable, and only then, is only tested.

### Checked on every call
Both calls compare the tree before with the tree after. If a check ever failed, that would be a bug in the package, and the call would panic and give no answer.
- Writing out the names that were added or removed makes the two the same, with every variable in scope and tied to the same binder. So each replaced copy is inside its let, and means what the let's value does.
- Work that can fail or has effects is never dropped or added. It first runs under the same conditions, loops and handlers, and in the same order.
- Work with effects is never shared or copied.
- The result of `name_repeats` and its new names cost no more than the original.
- Whatever `inline_names` copies, or moves into a loop, is trivial as it stands in the result. The check works that out for itself.
- With `reuses_names`, no let in the result has a bare variable for its value.

With `reuses_names`, each step of the rewriting is checked in this way, and the check allows three more things, which it works out for itself:
- A name may replace work that's the same once names are read as their values, if it's in scope there and the work has no effects. Where a copy is one only once others inside it have been replaced, the check is told of each of those, and checks them in turn.
- A name may replace work that differs from its value only in lets that can't fail there.
- A name with no purpose may be written out past work that has been done before, which can't fail again.

### Only tested
That those checks add up to the same behavior is only tested. Rewrites are made at random with no regard for safety, and those that pass the checks have to agree with the original in a plain interpreter.

These are tested on random expressions of up to about a thousand nodes, with every kind of operator in the table above:
- A plain interpreter gives the same value, failure and effects before and after each call, and no check fails.
- The tree has your operators, operands and names in the right places. Reading ties each variable to the right binder, and writing captures none.
- Each new name pays or makes way for one that does. `name_repeats` weighs its names before it returns, but that weighing is no independent check.

These are tested on smaller random expressions:
- The behavior also stays the same for operators whose descriptions are made up at random, and those are refused only when their names don't match.
- Inlining leaves no name for a literal, a bare variable or any other trivial value. Its answer is the same as if a plain model had written those out first.
- No new name that doesn't pay could be written out and keep its turn, apart from the case in NOTES.md.
- Columns that only just pay for their names cost the same beside each of five formulas that are hard to name.
- A repeat that's left, and would save twice its cost, can't be named without leaving another name unpaid. Where repeats share a way, the package's own weighing is the judge of that.
- Without `reuses_names`, names are as deep as their uses and their order allow. No worthwhile repeat or group is missed, apart from the cases above and in NOTES.md, and no name stays that could safely be inlined.
- With `reuses_names`, no work is done again in the scope of a name of yours that holds it, even if the rounds are cut short. Pairs of chains of many shapes are then merged whole, where the lets that they differ in all become aliases.
- With `reuses_names`, no let stops short of a copy that it could reach for half of what that saves.

Which spelling is kept when lets are merged, and the exact price of a way for your let, are tested only on examples.

Time and memory are only tested, by scripts that run within limits on both. Three of them run expressions that are 100,000 levels deep, or that wide, or that bind that many names at once or in a chain. Three more run reports with large tables and long schedules, some of whose shapes are drawn at random.
