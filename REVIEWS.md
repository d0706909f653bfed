# Reviews
Both bugs below are fixed, as are the quibbles and the slow comparisons. The owner has settled the other two questions as they stood (NOTES.md).

## 2027-01-07, a second review, at 04c92ac
One new bug, which refuses a release. No wrong answer and no panic.

### Bug: `must not panic` and `must terminate` can't be used with a checked name as the item
Add the package to an empty tool, and run `stet release` on this:
```stet
must not panic

import local/cheapest { Step }

type Name = Text where not it.is_empty()

fn main() {
  ore = Name.of("ore") else return
  bar = Name.of("bar") else return
  steps: List<Step<Name>> = [Step { inputs: [ore], output: bar, cost: 3 }]
  if cheapest.find(steps, [ore], bar, :sum) is :made(made) { Console.print("{made.cost}") }
}
```
- **Right answer:** it's released, and prints 3. README.md says "Your program can also say `must terminate` and `must not panic`", and the only exception that it gives is a recursive type of item. Its warning that a release can be refused names just Bool. A program that has both lines and keeps this Name in a Map of its own is released.
- **What happened:** the release is refused, with "`find` may panic, and `must not panic` covers everything that this code calls. It reaches an unproved guard at deps/local.cheapest/cheapest.stet:220, and 10 other places that may panic."
- **With `must terminate` as the first line,** it's refused too, at internal/blockage.stet:30 and internal/search.stet:67: "Can't prove that this loop ends. This is in package `local/cheapest`. Its author needs to fix it."

| Type of item, with both `must` lines | Release |
|-|-|
| `Text where it.size > 0`, which allows the same names, or `1 <= it.size <= 64` | passes |
| `data It { lo: Int, hi: Int } where lo <= hi` | passes |
| `Text where` with `is_empty`, `is_blank`, `contains`, `char_count`, `trim`, `lower_ascii` or `bytes.all` | refused |
| a record with a field that's a `Text where not it.is_empty()` | refused |
| `Int where is_id(it)`, for `fn is_id(n: Int) -> Bool { n > 0 }` | refused |
| `time.Date` | refused |

A name that's checked in this way is a likely item, and neither message points at its type. `find_counted`, `plan` and `compare` were tried with a lowercase name, and were refused as well. It isn't a regression, since it fails at a1e011e too. The program above is released, and prints 3, without its first line, or with `must only panic explicitly` or `must be proved` in its place.

### What was tried
- **Larger answers.** 4,000 random problems, with up to 1,000 items and 3,000 ways, went through a released importer and were checked against a new model with unlimited integers. They had odd Texts, and costs and amounts of every width, including around 2^53 and 2^63. All agreed, down to the order of each blockage and comparison.
- **Open ties.** In the 2,418 of those with small amounts, `find` with repeated inputs took the same steps as `find_counted`. The first review left that out.
- **Other targets.** The importer was also released as a JavaScript, a Wasm and a Python library. Each gave the native build's answers to all 4,000, byte for byte.
- **Size.** 15 shapes of a million steps or inputs, such as rings, a blocked tree, a wide step that's settled backwards and a million blocked ways. Each call took under 2 s, but for 100 ways with a million lines each, which took 7 s.
- **Ways to import it.** Calls through another package's generic function, in a constant and from 200 tasks, and three types of item in one program. `stet prove deps` in an importer passed, as did `stet release` and `stet publish` on a copy of the package.
- **Types of item.** Frozen, Box, Decimal, big.Integer, a distinct Int, a table, an empty record, a record of Bools and the package's own Quantity were released with all four calls, with and without the `must` lines.

A quibble: a program with `()` items that makes all four calls can't be released, even with no `must` line. That type has only one value, so nobody would choose it.

## 2027-01-07, at 8c5f6d9
One minor bug. No wrong answer and no panic.

### Bug: a program with Bool items can't be released
Add the package to an empty tool, and run `stet release` on this:
```stet
import local/cheapest { Step }

fn main() {
  steps: List<Step<Bool>> = [Step { inputs: [false], output: true, cost: 3 }]
  if cheapest.find(steps, [false], true, :sum) is :made(made) { Console.print("{made.cost}") }
}
```
- **Right answer:** it's released, and prints 3. README.md says that an item can be anything that can be a Map's key and borrows nothing, and that a program from before there were amounts still builds. This one is released against the package as it was then, at a1e011e.
- **What happened:** `release: FAILED: the claim at deps/local.cheapest/internal/blockage.stet:13 isn't proved.` It fails at e201e1a too, before comparisons. `stet build` works, and its program prints 3.

Few users would choose Bool, and the 37 other types of item that were tried were all released.

### For the owner to decide
README.md or NOTES.md names each of these, so they aren't counted as bugs.
1. **Should a comparison with very many ways be fast too?** README.md's "about ten seconds" for 100,000 ways holds among 100,000 items (8 s). Among a million items they take 84 s, where `find_counted` takes 0.3 s. And 100,000 steps with no inputs take 4 ms with nothing in hand, but 84 s with a million unrelated items in hand. The ticket only asks for a few ways, and 1,000 among a million items take 1 s.
2. **Should a step that needs the target be unusable when the target is in hand?** With a blade in hand, sharpening it into a blade is unusable, and so is forging one from bars that only come from melting a blade. They get the same mark as a step that lacks an input. This is the open question in NOTES.md.
3. **Should a comparison's first entry be the step that `find_counted` takes?** Let step 0 make a blade from a kit for 0, step 1 buy a blade for 5, and step 2 buy a kit for 5. `find_counted` takes step 1, and `compare` lists step 0 first. Both cost 5, but a program that shows both names two winners.

### What was tried
- **Answers.** 200,000 random problems went through all four calls in a released program that imports the package, against a new model with unlimited integers. They had both measures, loops, free steps, many ties, repeated and empty lists, and costs and amounts around 2^63 - 1. All agreed, including on the rules for answers that README.md calls only tested. Which step wins an open tie wasn't compared between an amount and a repeated input.
- **Size.** A million shuffled steps of three inputs, both made and blocked, with Int items, Ints that differ only in their high bits, pairs and long Texts. Each `find_counted`, `plan` and `compare` took under 4 s.
- **Types of item.** Releases with 38 types, such as optionals, tuples, lists, arrays, variants, ranged types and records, 16 of them with `must` lines too. For a variant of four cases, an importer also proved each claim about the four calls' answers. A recursive item a million levels deep was answered.
- **Dead ends.** Getting them all can leave a target blocked by a loop, as README.md says. The owner has settled that.

A quibble: when an order is too costly, the message speaks of "the target".
