# cheapest
Finds the cheapest way to make something, when a step may need several inputs at once, as a crafting recipe or a data conversion does. You list the steps and what you have. You get back the cheapest derivation of a target, or the steps that are blocked and the inputs that they lack.

Add it to a Stet program with `stet add DIR local/cheapest`, where DIR is this folder.

```stet
import local/cheapest { Step }

fn main() {
  steps: List<Step<Text>> = [
    Step { inputs: ["ore", "coal"], output: "bar", cost: 5 },
    Step { inputs: [], output: "coal", cost: 2 },
    Step { inputs: ["bar", "bar"], output: "blade", cost: 3 },
  ]

  have: List<Text> = ["ore"]
  match cheapest.find(steps, have, "blade", :sum) {
    :made(derivation) => for line in derivation.lines { Console.print("{line.item}: {line.cost}") }
    :blocked(blockage) => Console.print("nothing makes {blockage.dead_ends.join(", ")}")
  }
}
```
This prints `ore: 0`, `coal: 2`, `bar: 7` and `blade: 17`. Without the ore, it prints `nothing makes ore`. demo/main.stet is a longer example.

## The question
`find(steps, have, target, measure)` is the only function.
- An item can be anything that can be a Map's key and borrows nothing, such as a Text, an Int or a variant, but not a Str.
- A step's cost is a whole number, 0 or more. Check one from outside with `cheapest.Cost.of(n)`.
- Name an input twice to need two of it. A step with no inputs is something that you can buy.
- The items in `have` are free, and never run out.

| Measure | An item costs its step's cost, plus | It suits |
|-|-|-|
| `:sum` | all of its inputs' costs, so an input is charged every time it's used | money, or one worker's time |
| `:max` | its dearest input's cost | the time taken when inputs are made side by side |

## The answer
A step is referred to by its position in your list.

**`:made(derivation)`** has the target's `cost`, and `lines` that you can carry out in order. Each line has an `item`, its `cost` with its inputs included, the `step` that makes it (none if you had it), and the positions of the lines that supply that step's inputs, as `sources`. An item has one line however often it's used, so the answer stays small.

**`:blocked(blockage)`** has `steps`: those that make the target, those that make their `missing` inputs, and so on. Its `dead_ends` are the missing items that no step makes. If missing items only wait for each other, there are none.

The dead ends aren't a shopping list. You may need just some of them, if several steps make the same item. And you may get them all and still be blocked, if an ingot only comes from a block, and a block from ingots. So show the `steps` too, as demo/main.stet does.

`find` fails with `TooCostly` if the target can be made, but only for `cost_limit` (2^63 - 1) or more. Other items that cost that much do no harm.

For n steps, and m inputs and items in hand, a call takes about m + n log n time. A million steps of three inputs each, with Int items, take a second or two.

## What's proved
These hold under both measures, for any steps. All but the last are stated on `find` in cheapest.stet, in terms that rules.stet defines.
- A derivation ends with the target, has no line that it doesn't need, and puts each step after all of its inputs.
- No item is derived from itself, and no step is taken for an item that's in hand.
- Lines run from cheapest to dearest.
- Each line's cost is exact, and no other derivation of the target is cheaper.
- Of the steps that make an item at the same cost, the one that's listed first is taken. It can lose only if it's free, and needs an input that isn't in hand and costs as much as the item.
- A target is reported as blocked exactly when there's no way to make it, and as too costly only if no way costs less than the limit.
- A blockage lists just the steps in the target's way, just those of their inputs that can't be made, and just the dead ends among those items and the target.
- A blockage lists no step or dead end twice, and no missing input twice for one step. Its steps and its dead ends each run nearest the target first, counting the fewest blocked steps in between.
- `find` always ends, and never panics, given enough memory.
- Adding steps, anywhere in the list, never raises a target's cost or puts it out of reach (proved.stet).

The compiler also checks that `find` uses no clock, random numbers or other port, so the same input always gives the same answer.

The proofs are checked for items of Text and of Int. For another type of item the code is the same, but these claims aren't proved again. Your program's release proves what the package's own functions require of each other, which can add ten seconds the first time.

To rely on one of those rules for your own items, claim it on a function of yours that calls `find`, as test/strict_importer.sh does. Your program can also say `must terminate` and `must not panic`. The second rules out a recursive type of item, since hashing one could use up the stack.

## What's only tested
- A step's missing inputs come in the order that it names them.
- Where a free step can lose a tie, whether it does. There are just a few examples.
- The speed, on a million steps in seven shapes (test/large.stet). Each has to give the right answer within 30 seconds.
- A program that imports the package can be released, with items of Text or of its own type, and the example above prints what this page says (test/importer.sh). So can one that has `must` lines, and claims of its own (test/strict_importer.sh).

The tests also compare thousands of answers, with their ties and their order, against a model that tries every derivation. It shares no definitions with the claims.
