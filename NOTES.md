# Notes

## Open questions about the spec
None.

## Rules that must always hold
These hold with amounts too, for orders and for comparisons.
1. I can follow a derivation from top to bottom. Each step comes after all of its inputs, and it ends with my target. A plan has every item that I ordered.
2. No item is ever derived from itself. So a compared step never uses the target, even one that's in hand.
3. The cost that I'm told is what the derivation or the plan costs. When costs are added, an input is charged every time it's used.
4. No derivation is cheaper than the one that I'm given, and no way of filling my order is cheaper than the plan. In a comparison, that's among the derivations that end with the same step and keep rule 2.
5. Adding a step never raises a cost, puts a target or an order out of reach, or makes another step unusable.
6. I'm told that a target or an order is blocked only if there's no way to make it, and what I'm told is missing really is.
7. A plan balances. If I carry it out from top to bottom, I never run short, and I'm left with exactly my order.
8. In a comparison, each step that makes the target has exactly one entry.
9. If the target isn't in hand and `find_counted` gives it a cost, a comparison's first entry has that cost.
10. I can release my program with any type of item that README.md allows, also if it says that it must not panic and must terminate.
11. Beyond one search, a comparison's time goes with the size of its answer.

## Other rules
- Under the maximum, an item costs its step's own cost plus its dearest input's.
- A plain `Step` has no amounts. A step with amounts is a kind of its own, a `CountedStep`.
- An input with an amount counts as being named that many times, but has one source for each time that it's listed.
- An item that's in hand is never made by a step, even a free one. The one exception is a comparison's target.
- The same input always gives the same answer. If two steps make an item at the same cost, the one that's listed first is taken. The exception is a step whose own cost is 0, which can lose a tie because an input wasn't settled yet. That input is never one that's in hand, or one that's cheaper than the item.
- Each item of a plan has the cost and the step that it has when it's asked for alone.
- The lines of a derivation or a plan run from cheapest to dearest.
- A blockage has only the steps in the way, and needn't name items that would be enough.
- A blockage lists each step, each of a step's missing inputs and each dead end once. The steps and the dead ends come nearest the target first, and a step's missing inputs come in the order that it names them.
- A blocked order lists just the ordered items that can't be made, once each and in the order's sequence. Its one blockage counts "nearest" from whichever of them is closest.
- Only the cost of what's asked for can fail a call: a target's cost or an order's total, from 2^63 - 1 up. An order that's blocked is never too costly. A comparison never fails.
- For an order and for one target alike, that failure reads "the cheapest way to make what was asked for costs 9223372036854775807 or more".
- An input that can be made, but only at a cost too large to count, isn't reported as missing.
- An amount of 2^63 - 1 or more is marked as too many to count, even if it's just what was ordered. The plan is still given.
- A comparison's ties always go to the step that's listed first, even a free one. So its first entry may have another step than `find_counted` takes, at the same cost.
- Above its last line, a comparison's derivation gets each item in the cheapest way that doesn't use the target, with the usual ties.
- A compared step that lacks an input is unusable, even if its other inputs are too costly.
