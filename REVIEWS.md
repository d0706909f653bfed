# Reviews

## 2027-01-07, at 8c5f6d9
One minor bug. No wrong answer and no panic.

### Bug: a program with Bool items can't be released
Add the package to an empty tool, and run `stet release` on this:
```stet
import local/cheapest { Step }

fn main() {
  steps: List<Step<Bool>> = [Step { inputs: [false], output: true, cost: 3 }]
  if cheapest.find(steps, [false], true, :sum) is :made(made) { Console.print("{made.cost}") }
}
```
- **Right answer:** it's released, and prints 3. README.md says that an item can be anything that can be a Map's key and borrows nothing, and that a program from before there were amounts still builds. This one is released against the package as it was then, at a1e011e.
- **What happened:** `release: FAILED: the claim at deps/local.cheapest/internal/blockage.stet:13 isn't proved.` It fails at e201e1a too, before comparisons. `stet build` works, and its program prints 3.

Few users would choose Bool, and the 37 other types of item that were tried were all released.

### For the owner to decide
README.md or NOTES.md names each of these, so they aren't counted as bugs.
1. **Should a comparison with very many ways be fast too?** README.md's "about ten seconds" for 100,000 ways holds among 100,000 items (8 s). Among a million items they take 84 s, where `find_counted` takes 0.3 s. And 100,000 steps with no inputs take 4 ms with nothing in hand, but 84 s with a million unrelated items in hand. The ticket only asks for a few ways, and 1,000 among a million items take 1 s.
2. **Should a step that needs the target be unusable when the target is in hand?** With a blade in hand, sharpening it into a blade is unusable, and so is forging one from bars that only come from melting a blade. They get the same mark as a step that lacks an input. This is the open question in NOTES.md.
3. **Should a comparison's first entry be the step that `find_counted` takes?** Let step 0 make a blade from a kit for 0, step 1 buy a blade for 5, and step 2 buy a kit for 5. `find_counted` takes step 1, and `compare` lists step 0 first. Both cost 5, but a program that shows both names two winners.

### What was tried
- **Answers.** 200,000 random problems went through all four calls in a released program that imports the package, against a new model with unlimited integers. They had both measures, loops, free steps, many ties, repeated and empty lists, and costs and amounts around 2^63 - 1. All agreed, including on the rules for answers that README.md calls only tested. Which step wins an open tie wasn't compared between an amount and a repeated input.
- **Size.** A million shuffled steps of three inputs, both made and blocked, with Int items, Ints that differ only in their high bits, pairs and long Texts. Each `find_counted`, `plan` and `compare` took under 4 s.
- **Types of item.** Releases with 38 types, such as optionals, tuples, lists, arrays, variants, ranged types and records, 16 of them with `must` lines too. For a variant of four cases, an importer also proved each claim about the four calls' answers. A recursive item a million levels deep was answered.
- **Dead ends.** Getting them all can leave a target blocked by a loop, as README.md says. The owner has settled that.

A quibble: when an order is too costly, the message speaks of "the target".
