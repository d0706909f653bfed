# cheapest
This Stet package finds the cheapest way to make something, when a step may need several inputs at once, as a crafting recipe or a data conversion does. You list the steps and what you have. You get back the steps to take, or the steps that are blocked and the inputs that they lack.

It has four calls:
- `find(steps, have, target, measure)` gives the cheapest way to make one item.
- `find_counted(steps, have, target, measure)` does the same for steps that have an amount for each input.
- `plan(steps, have, order, measure)` gives the cheapest way to fill a whole order, and how many of each item that takes.
- `compare(steps, have, target, measure)` gives the cheapest way to use each step that makes an item.

## Getting started
Make a program and add the package to it, where DIR is this folder.
```sh
stet new smithy tool empty
cd smithy
stet add DIR local/cheapest
```
Put this in src/main.stet, and run it with `stet run src/main.stet`.

```stet
import local/cheapest { Step }

fn main() {
  steps: List<Step<Text>> = [
    Step { inputs: ["ore", "coal"], output: "bar", cost: 5 },
    Step { inputs: [], output: "coal", cost: 2 },
    Step { inputs: ["bar", "bar"], output: "blade", cost: 3 },
  ]

  have: List<Text> = ["ore"]
  match cheapest.find(steps, have, "blade", :sum) {
    :made(derivation) => for line in derivation.lines { Console.print("{line.item}: {line.cost}") }
    :blocked(blockage) => {
      for blocked in blockage.steps {
        output = steps[blocked.step].output
        Console.print("can't make {output} without {blocked.missing.join(", ")}")
      }

      for item in blockage.dead_ends { Console.print("nothing makes {item}") }
    }
  }
}
```
This prints `ore: 0`, `coal: 2`, `bar: 7` and `blade: 17`.

Without the ore, it prints `can't make blade without bar`, `can't make bar without ore` and `nothing makes ore`. If the first step made its bar from a blade, it would print `can't make blade without bar` and `can't make bar without blade`.

There's a longer example in demo/main.stet.

## Making one item
A `Step` makes one of its output each time that it's run. Name an input twice to need two of it. A step with no inputs is something that you can buy. Its cost is a whole number, 0 or more, and `cheapest.Cost.of(n)` checks one that comes from outside. The items in `have` are free, and never run out.

The measure says how costs are combined:
- Under `:sum`, an item costs its step's cost plus all of its inputs' costs, so an input is charged every time it's used. This suits money, or one worker's time.
- Under `:max`, an item costs its step's cost plus its dearest input's. This suits the time taken when inputs are made side by side.

`find` gives one of two answers. They refer to a step by its position in your list.

**`:made(derivation)`** has the target's `cost`, and the `lines` that you carry out to make it. Each line has an `item`, its `cost` with its inputs included, and the `step` that makes it, which is none if you had it. Its `sources` are the positions of the lines that supply that step's inputs.

**`:blocked(blockage)`** has the `steps` in the way: those that make the target, those that make their `missing` inputs, and so on. Its `dead_ends` are the missing items that no step makes.

The dead ends aren't a shopping list, so show the steps too, as the example does. You may need just some of the dead ends, if several steps make the same item. And there may be none, or you may get them all and still be blocked, if missing items wait for each other.

`find` fails with `TooCostly` if the target can be made, but only for `cost_limit` (2^63 - 1) or more. Other items that cost that much do no harm.

## Amounts
The other three calls take `CountedStep`s, which have an amount for each input, as in `Quantity("ore", 5_000)`. `step.counted()` turns a plain step into one. An amount is a whole number, 1 or more, and `cheapest.Amount.of(n)` checks one that comes from outside.

An amount counts as naming the input that many times. So it's charged that many times under `:sum`, and once under `:max`. If a step or an order lists an item twice, the amounts add up. A line has one source for each input as its step lists it, whatever the amount.

## Planning an order
An order is a list of items, each with an amount.

```stet
import local/cheapest { CountedStep, Quantity }

fn main() {
  steps: List<CountedStep<Text>> = [
    CountedStep { inputs: [Quantity("ore", 2), Quantity("coal", 1)], output: "bar", cost: 5 },
    CountedStep { inputs: [], output: "coal", cost: 2 },
    CountedStep { inputs: [Quantity("bar", 3)], output: "blade", cost: 3 },
    CountedStep { inputs: [Quantity("bar", 5), Quantity("coal", 2)], output: "shield", cost: 10 },
  ]

  have: List<Text> = ["ore"]
  order: List<Quantity<Text>> = [Quantity("blade", 40), Quantity("shield", 12)]
  match cheapest.plan(steps, have, order, :sum) {
    :planned(plan) => {
      for line in plan.lines {
        action = if line.step is none { "take" } else if line.sources.is_empty() { "buy" } else { "make" }
        match line.amount {
          :exactly(amount) => Console.print("{action} {amount} {line.item}")
          :too_many => Console.print("{action} more {line.item} than can be counted")
        }
      }

      Console.print("total: {plan.cost}")
    }
    :blocked(blocked) => Console.print("can't make {blocked.items.join(", ")}")
  }
}
```
The order prints `take 360 ore`, `buy 204 coal`, `make 180 bar`, `make 40 blade`, `make 12 shield` and `total: 1548`. With nothing in hand, it prints `can't make blade, shield`.

**`:planned(plan)`** has the total `cost`, and the `lines` to carry out. An empty order has no lines, and costs 0.
- A line says all that a derivation's does, with the `cost` of one of its item.
- Its `amount` is what's ordered of the item, plus what the later lines use up. That's how often to run its step, or how many to take from what's in hand. It's `:exactly(n)`, or `:too_many` if it's `amount_limit` (2^63 - 1) or more.
- Under `:sum`, the total is each ordered amount times its item's cost, summed. Under `:max`, it's the dearest ordered item's cost.

**`:blocked(blocked)`** has the ordered `items` that can't be made, and one `blockage` with all of them as its targets.

`plan` fails with `TooCostly` if all of the order can be made, but its total is `cost_limit` or more.

## Comparing the ways
`compare` returns a list with an entry for each step that makes the target. It never fails.

```stet
import local/cheapest { CountedStep, Quantity }

fn main() {
  steps: List<CountedStep<Text>> = [
    CountedStep { inputs: [Quantity("ore", 2)], output: "bar", cost: 7 },
    CountedStep { inputs: [Quantity("meteorite", 1)], output: "blade", cost: 1 },
    CountedStep { inputs: [Quantity("bar", 3)], output: "blade", cost: 3 },
    CountedStep { inputs: [], output: "blade", cost: 15 },
  ]

  have: List<Text> = ["ore"]
  for way in cheapest.compare(steps, have, "blade", :sum) {
    match way.outcome {
      :made(derivation) => Console.print("step {way.step}: {derivation.cost}")
      :too_costly => Console.print("step {way.step}: too costly")
      :unusable => Console.print("step {way.step}: unusable")
    }
  }
}
```
The comparison prints `step 3: 15`, `step 2: 24` and `step 1: unusable`.

An entry has its `step`'s position, and one of these as its `outcome`:
- **`:made(derivation)`** is the cheapest derivation of the target that ends with that step.
- **`:too_costly`** means that this would cost `cost_limit` or more.
- **`:unusable`** means that no derivation ends with that step.

A step's inputs have to be made without the target. So a step that sharpens a blade into a blade is unusable, and a blade's bars never come from melting one down. It makes no difference whether the target is in hand, since you're told what another would cost.

## How long it takes
Each call makes one search. For n steps, and m inputs and items in hand, that takes about m + n log n time. A million steps of three inputs each, with Int items, take a second or two. Time and memory don't grow with the amounts, and an order's search stops at its dearest item.

Beyond its search, a comparison takes about k log k time, for k entries, lines and sources in all. So 100,000 ways of two lines each take under a second, even with a million unrelated items in hand. Each entry has its own copy of its lines, so many ways that share a long derivation make a large answer.

## Types of item
An item can be anything that can be a Map's key and borrows nothing, such as a Text, an Int, a Bool, a variant, a record or a checked name. A Str borrows, so write a Text in its place.

Your program can say `must terminate` and `must not panic`. Under the second, an item can't be of a recursive type, such as a tree, or have a part that is. Stet doesn't let such a program compare or hash one, since that could use up the stack. Keep those values in a list and use their positions as the items, or say `must only panic explicitly` in place of that line.

Your program's release repeats some of the package's inner proofs for your type of item, which usually adds ten to twenty seconds the first time. It can take a minute or two if the item has a part with just one value, such as `()`.

## What's proved
These rules are proved for Text and Int items, under both measures and for any steps. Other types of item run the same code. To have a rule proved for yours, claim it on a function of your own that makes the call, as test/strict_importer.sh does. The prover may not manage that if the item has a part with just one value.

The claims are on the four calls in cheapest.stet, in terms that rules.stet and the other *_rules.stet files define. The laws about two calls are in proved.stet.

These hold for all four calls:
- A call always ends, and never panics, given enough memory. It uses no clock, random numbers or other port, so the same input always gives the same answer.
- The lines of a derivation or a plan have what you asked for, and nothing that it doesn't need. A derivation ends with its target.
- Each line comes after all of its inputs, and no item has two lines, so none is derived from itself.
- The lines run from cheapest to dearest, and each one's cost is exact.
- No step is taken for an item that's in hand, except for a comparison's target.
- Adding steps, anywhere in the list, never raises the cost of a target, an order or a compared step, and never puts one out of reach.

These hold for `find`, `find_counted` and `plan`:
- There's no cheaper way to make any line's item, or to fill the order.
- Of the steps that make an item at the same cost, the one that's listed first is taken. It can lose only if it's free, and needs an input that isn't in hand and costs as much as the item.
- You're told that you're blocked exactly when something that you asked for can't be made. A call fails as too costly only if no way costs less than the limit.
- A blockage lists just the steps in the way, just those of their inputs that can't be made, and just the dead ends among those items and the targets.
- It lists no step or dead end twice, and no missing input twice for one step. Its steps and its dead ends each run nearest first, counting the fewest blocked steps from whichever target is closest.

These hold for `plan`:
- The amounts and the total are as described above, and an amount is marked as too many exactly when it reaches the limit.
- A plan balances. Carried out from top to bottom, it never runs short, and leaves exactly the order. Where an amount is too many to count, this is about the true number.
- Under `:sum`, the total is just what you pay for all the runs of the steps.
- A blocked order lists just the items that can't be made, once each and in the order's sequence.

These hold for `compare`:
- Each step that makes the target has exactly one entry, with the outcome that's described above, and no other step has any.
- The entries with a derivation come first, from cheapest to dearest, and ties go to the step that's listed first. The marked ones follow, in the list's order.
- If the target isn't in hand and `find_counted` gives it a cost, the first entry has that cost.

## What's only tested
- A step's missing inputs come in the order that it names them.
- A few examples show when a free step does lose a tie.
- Even where that tie is open, an item has the same step in a plan as when it's asked for alone, and the same with an amount as when its input is named that many times.
- Above its last line, a comparison's derivation gets each item in the cheapest way that doesn't use the target, with ties going as they do for `find`. If the target isn't in hand, `find_counted`'s derivation is one of the entries.
- `step.counted()` gives the same step.
- A million steps or inputs, in fourteen shapes, each give the right answer within 30 seconds (test/large.stet). A comparison isn't slowed by many unrelated items (test/clutter.stet).
- The examples above print what this page says (test/importer.sh).
- A program that imports the package can be released, also with `must` lines and claims of its own (test/strict_importer.sh). That's tried with checked names and ids, dates and Bool as the items (test/*_items.sh), and with such parts in each sort of container (slow/item_types.sh).
- A program from before there were amounts still builds, with its own proofs, and gets the same answers (test/old_importer.sh).

The tests also check thousands of answers, plans and comparisons, with their ties and their order, against a model that tries every derivation (tests/model.tests). It shares no definitions with the claims.

## Changing the package
A change has to pass `stet prove --thorough` and `stet test --thorough --scripts`. NOTES.md has the rules that must always hold.

An importer's release proves each `proved require` again, for its own type of item, with all that it rests on. The package's own gate doesn't, so run slow/item_types.sh after you change a proof.

So a `proved require` should only have what it takes to end without a panic, in terms of positions where it can. Make any other fact the condition of a claim, even if every caller meets it. These in particular get a release refused:
- `every item: Item`, and a term such as `can_make` that ranges over derivations, call the item's own check. A release can't tell that it returns.
- A release can't tell that ordinary code returns there either. So a `proved require` uses `amounts_for` and never `step_amounts`, and leaves out `Agenda.is_best_first`, which calls `is_better`.
- The prover can't follow `has_no_repeats` and `items_of` for some items with a part that has just one value, such as `()`.
