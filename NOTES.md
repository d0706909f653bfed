# Notes

## Open questions about the spec
- **Is a step's own cost added when the maximum is taken?** We assume so. An item costs its step's cost plus its dearest input's, which is the time that it takes if inputs are made side by side.
- **Which blocked steps are returned?** We assume only those in the target's way: the steps that make it, the steps that make their missing inputs, and so on.
- **Should a blockage name a set of items that would be enough?** We assume that the blocked steps and their missing inputs are all that's wanted. Its dead ends leave out items that only come from each other, so a user can get them all and still be blocked. We could also name one item from each such loop.
- **What if a cost doesn't fit in an Int?** Added costs can double with each step, so 63 steps are enough. We fail only if the target's own cheapest cost reaches the largest Int.

## Rules that must always hold
1. I can follow a derivation from top to bottom. Each step comes after all of its inputs, and it ends with my target.
2. No item is ever derived from itself.
3. The cost that I'm told is what the derivation costs. When costs are added, an input is charged every time it's used.
4. No derivation is cheaper than the one that I'm given.
5. Adding a step never raises a cost, or puts a target out of reach.
6. I'm told that a target is blocked only if there's no way to make it, and what I'm told is missing really is.

## Other rules
- An item that's in hand is never made by a step, even a free one.
- The same input always gives the same answer. If two steps make an item at the same cost, the one that's listed first is taken. The exception is a step whose own cost is 0, which can lose a tie because an input wasn't settled yet. That input is never one that's in hand, or one that's cheaper than the item.
- A derivation's lines run from cheapest to dearest.
- A blockage lists each step, each of a step's missing inputs and each dead end once. The steps and the dead ends come nearest the target first, and a step's missing inputs come in the order that it names them.
- An input that can be made, but only at a cost too large to count, isn't reported as missing.
