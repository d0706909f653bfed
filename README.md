# cheapest
Finds the cheapest way to make something, when a step may need several inputs at once, as a crafting recipe or a data conversion does. You list the steps and what you have. You get back the cheapest derivation of a target, or the steps that are blocked and the inputs that they lack. You can also plan a whole order, with amounts, or compare the ways to make an item.

Add it to a Stet program with `stet add DIR local/cheapest`, where DIR is this folder.

```stet
import local/cheapest { Step }

fn main() {
  steps: List<Step<Text>> = [
    Step { inputs: ["ore", "coal"], output: "bar", cost: 5 },
    Step { inputs: [], output: "coal", cost: 2 },
    Step { inputs: ["bar", "bar"], output: "blade", cost: 3 },
  ]

  have: List<Text> = ["ore"]
  match cheapest.find(steps, have, "blade", :sum) {
    :made(derivation) => for line in derivation.lines { Console.print("{line.item}: {line.cost}") }
    :blocked(blockage) => Console.print("nothing makes {blockage.dead_ends.join(", ")}")
  }
}
```
This prints `ore: 0`, `coal: 2`, `bar: 7` and `blade: 17`. Without the ore, it prints `nothing makes ore`. demo/main.stet is a longer example.

## The question
`find(steps, have, target, measure)` asks about one target.
- An item can be anything that can be a Map's key and borrows nothing, such as a Text, an Int, a Bool, a variant, a record or a checked name. A Str borrows, so write a Text in its place.
- If your program says `must not panic`, an item can't be of a recursive type, such as a tree, or have a part that is. Stet doesn't let such a program compare or hash one, since that could use up the stack. Keep those values in a list and use their positions as the items, or say `must only panic explicitly` in place of that line.
- A step's cost is a whole number, 0 or more. Check one from outside with `cheapest.Cost.of(n)`.
- Name an input twice to need two of it, or give it an amount, as below. A step with no inputs is something that you can buy.
- One run of a step makes one item.
- The items in `have` are free, and never run out.

| Measure | An item costs its step's cost, plus | It suits |
|-|-|-|
| `:sum` | all of its inputs' costs, so an input is charged every time it's used | money, or one worker's time |
| `:max` | its dearest input's cost | the time taken when inputs are made side by side |

## The answer
A step is referred to by its position in your list.

**`:made(derivation)`** has the target's `cost`, and `lines` that you can carry out in order. Each line has an `item`, its `cost` with its inputs included, the `step` that makes it (none if you had it), and the positions of the lines that supply that step's inputs, as `sources`. An item has one line however often it's used, so the answer stays small.

**`:blocked(blockage)`** has `steps`: those that make the target, those that make their `missing` inputs, and so on. Its `dead_ends` are the missing items that no step makes. If missing items only wait for each other, there are none.

The dead ends aren't a shopping list. You may need just some of them, if several steps make the same item. And you may get them all and still be blocked, if an ingot only comes from a block, and a block from ingots. So show the `steps` too, as demo/main.stet does.

`find` fails with `TooCostly` if the target can be made, but only for `cost_limit` (2^63 - 1) or more. Other items that cost that much do no harm.

For n steps, and m inputs and items in hand, a call takes about m + n log n time. A million steps of three inputs each, with Int items, take a second or two.

## Amounts
A `CountedStep` is a step with an amount for each input, as in `Quantity("ore", 5_000)`. `find_counted` is `find` for such steps, and `step.counted()` turns a plain step into one.
- An amount is a whole number, 1 or more. Check one from outside with `cheapest.Amount.of(n)`.
- It counts as naming the input that many times. So it's charged that many times under `:sum`, and once under `:max`. If a step lists an input twice, the amounts add up.
- A line has one source for each input as its step lists it, whatever the amount.
- One run of a step still makes one item.

## Orders
`plan(steps, have, order, measure)` plans a list of items, each with an amount. If the order lists an item twice, the amounts add up.

```stet
import local/cheapest { CountedStep, Quantity }

fn main() {
  steps: List<CountedStep<Text>> = [
    CountedStep { inputs: [Quantity("ore", 2), Quantity("coal", 1)], output: "bar", cost: 5 },
    CountedStep { inputs: [], output: "coal", cost: 2 },
    CountedStep { inputs: [Quantity("bar", 3)], output: "blade", cost: 3 },
    CountedStep { inputs: [Quantity("bar", 5), Quantity("coal", 2)], output: "shield", cost: 10 },
  ]

  have: List<Text> = ["ore"]
  order: List<Quantity<Text>> = [Quantity("blade", 40), Quantity("shield", 12)]
  match cheapest.plan(steps, have, order, :sum) {
    :planned(plan) => {
      for line in plan.lines {
        action = if line.step is none { "take" } else if line.sources.is_empty() { "buy" } else { "make" }
        match line.amount {
          :exactly(amount) => Console.print("{action} {amount} {line.item}")
          :too_many => Console.print("{action} more {line.item} than can be counted")
        }
      }

      Console.print("total: {plan.cost}")
    }
    :blocked(blocked) => Console.print("can't make {blocked.items.join(", ")}")
  }
}
```
The order prints `take 360 ore`, `buy 204 coal`, `make 180 bar`, `make 40 blade`, `make 12 shield` and `total: 1548`. With nothing in hand, it prints `can't make blade, shield`.

**`:planned(plan)`** has the total `cost`, and one line for each item that the order needs. They run from cheapest to dearest, each after its inputs. An empty order has no lines, and costs 0.
- A line says all that a derivation's does, with the `cost` of one of its item. Each item has the cost and the step that it has when it's asked for alone.
- Its `amount` is what's ordered of the item, plus what the later lines use up. That's how often to run its step, or how many to take from what's in hand. It's `:exactly(n)`, or `:too_many` if it's `amount_limit` (2^63 - 1) or more. The other amounts are still exact.
- Under `:sum`, the total is each ordered amount times its item's cost, summed. Under `:max`, it's the dearest ordered item's cost.

**`:blocked(blocked)`** has the ordered `items` that can't be made, once each and in the order's sequence, and one `blockage` with all of them as its targets.

`plan` fails with `TooCostly` if all of the order can be made, but its total is `cost_limit` or more.

Time and memory don't grow with the amounts. There's one search for the whole order, which stops at its dearest item.

## Comparing the ways
`compare(steps, have, target, measure)` takes steps with amounts, and returns one entry for each step that makes the target. If no step does, there are none. It never fails.

```stet
import local/cheapest { CountedStep, Quantity }

fn main() {
  steps: List<CountedStep<Text>> = [
    CountedStep { inputs: [Quantity("ore", 2)], output: "bar", cost: 7 },
    CountedStep { inputs: [Quantity("meteorite", 1)], output: "blade", cost: 1 },
    CountedStep { inputs: [Quantity("bar", 3)], output: "blade", cost: 3 },
    CountedStep { inputs: [], output: "blade", cost: 15 },
  ]

  have: List<Text> = ["ore"]
  for way in cheapest.compare(steps, have, "blade", :sum) {
    match way.outcome {
      :made(derivation) => Console.print("step {way.step}: {derivation.cost}")
      :too_costly => Console.print("step {way.step}: too costly")
      :unusable => Console.print("step {way.step}: unusable")
    }
  }
}
```
The comparison prints `step 3: 15`, `step 2: 24` and `step 1: unusable`.

An entry has its `step`'s position, and one of these as its `outcome`:
- **`:made(derivation)`** is the cheapest derivation of the target that ends with that step.
- **`:too_costly`** means that this would cost `cost_limit` or more.
- **`:unusable`** means that no derivation ends with that step.

The entries with a derivation come first, from cheapest to dearest, and ties go to the step that's listed first. The marked ones follow, in the list's order.

No item is derived from itself, so a step's inputs have to be made without the target. A step that sharpens a blade into a blade is unusable, and a blade's bars never come from melting one down. It makes no difference whether the target is in hand: you're told what another would cost.

There's one search for all the entries, which takes about as long as `find`'s. Beyond that, the time goes with the size of the answer: about k log k for k entries, lines and sources in all. An entry takes no longer because much else is in hand or can be made. So 100,000 ways of two lines each take under a second, even with a million unrelated items in hand. Each entry has its own copy of its lines, so many ways that share a long derivation make a large answer.

## What's proved
Every rule here is proved for Text and Int items, under both measures and for any steps. Other types of item are covered at the end.

These hold for one target, with or without amounts. All but the last are stated on `find` and `find_counted` in cheapest.stet, in terms that rules.stet and plain_rules.stet define.
- A derivation ends with the target, has no line that it doesn't need, and puts each step after all of its inputs.
- No item is derived from itself, and no step is taken for an item that's in hand.
- Lines run from cheapest to dearest.
- Each line's cost is exact, and no other derivation of the target is cheaper.
- Of the steps that make an item at the same cost, the one that's listed first is taken. It can lose only if it's free, and needs an input that isn't in hand and costs as much as the item.
- A target is reported as blocked exactly when there's no way to make it, and as too costly only if no way costs less than the limit.
- A blockage lists just the steps in the target's way, just those of their inputs that can't be made, and just the dead ends among those items and the target.
- A blockage lists no step or dead end twice, and no missing input twice for one step. Its steps and its dead ends each run nearest the target first, counting the fewest blocked steps in between.
- A call always ends, and never panics, given enough memory.
- Adding steps, anywhere in the list, never raises a target's cost or puts it out of reach (proved.stet).

These hold for orders. All but the last are stated on `plan`, in terms that order_rules.stet defines.
- A plan has one line for each item that the order needs, and no others. Its lines keep the rules above: each comes after its inputs, they run cheapest first, what's in hand isn't made, and ties follow the same rule, with the same exception for a free step.
- Each line's cost is exact, and there's no cheaper way to make even one of its item.
- Each amount is what's ordered plus what the later lines use up. It's marked as too many exactly when that's 2^63 - 1 or more.
- A plan balances. Carried out from top to bottom, it never runs short, and leaves exactly the order. Where an amount is too many to count, this is about the true number.
- The total is as described above, and no other derivation of the ordered items comes to less. Under `:sum`, it's also just what you pay for all the runs of the steps.
- An order is blocked exactly when some of it can't be made, and is too costly only if no way comes to less than the limit.
- A blocked order lists just the items that can't be made, once each and in sequence. Its blockage keeps the rules above, counting from whichever of them is closest.
- A call always ends, and never panics, given enough memory.
- Adding steps never raises an order's total or puts it out of reach (proved.stet).

These hold for comparisons. All but the last two are stated on `compare`, in terms that way_rules.stet defines. Here "derivation" means one that doesn't use the target to make the target, even if it's in hand.
- Each step that makes the target has exactly one entry, no other step has any, and they're in the order described above.
- Each derivation ends with its entry's step, puts each step after all of its inputs, repeats no item and has no line that it doesn't need. Its lines run from cheapest to dearest, and only the last can make what's in hand.
- Each line's cost is exact, and no other derivation that ends with that step is cheaper.
- A step is unusable exactly when no derivation ends with it. It's too costly exactly when some do, but none for less than the limit.
- A call always ends, and never panics, given enough memory.
- If the target isn't in hand and `find_counted` gives it a cost, the first entry has that cost (proved.stet).
- Adding steps never removes an entry, raises its cost or makes it unusable (proved.stet).

The compiler also checks that these calls use no clock, random numbers or other port, so the same input always gives the same answer.

For a type of item other than Text or Int, the code is the same, but these rules aren't proved.

Your program's release repeats some of the package's inner proofs for your type of item, which usually adds ten to twenty seconds the first time. It can take a minute or two if the item has a part with just one value, such as `()`.

To rely on one of the rules above for your own items, claim it on a function of yours that makes the call, as test/strict_importer.sh does. Your program can also say `must terminate` and `must not panic`.

## What's only tested
- A step's missing inputs come in the order that it names them.
- Where a free step can lose a tie, whether it does. There are just a few examples.
- Where that tie is open, an item still has the same step in a plan as when it's asked for alone, and with an amount as when its input is named that many times.
- Above its last line, a comparison's derivation gets each item in the cheapest way that doesn't use the target, with ties going as they do for `find`. If the target isn't in hand, `find_counted`'s derivation is one of the entries.
- `step.counted()` gives the same step.
- The speed, on a million steps or inputs in fourteen shapes, seven of them with amounts (test/large.stet). Each has to give the right answer within 30 seconds.
- A comparison's time goes with one search and its answer, among many unrelated items (test/clutter.stet).
- A program that imports the package can be released, with items of Text or of its own type, and the examples above print what this page says (test/importer.sh). So can one that has `must` lines, and claims of its own (test/strict_importer.sh).
- A program with both `must` lines can be released with other types of item, and gets the right answers. That's tried with checked names and ids, dates and Bool (test/*_items.sh), and with such parts in each sort of container (slow/item_types.sh).
- A program from before there were amounts still builds, with its own proofs, and gets the same answers (test/old_importer.sh).

The tests also check thousands of answers, plans and comparisons, with their ties and their order, against a model that tries every derivation. It shares no definitions with the claims.

## Changing the package
An importer's release proves each `proved require` again, for its own type of item, with all that it rests on. The package's own gate doesn't, so run slow/item_types.sh after you change a proof.

So a `proved require` should only have what it takes to end without a panic, in terms of positions where it can. Make any other fact the condition of a claim, even if every caller meets it. These in particular get a release refused:
- `every item: Item`, and a term such as `can_make` that ranges over derivations, call the item's own check. A release can't tell that it returns.
- A release can't tell that ordinary code returns there either. So a `proved require` uses `amounts_for` and never `step_amounts`, and leaves out `Agenda.is_best_first`, which calls `is_better`.
- The prover can't follow `has_no_repeats` and `items_of` for some items with a part that has just one value, such as `()`.
