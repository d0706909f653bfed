# Notes

## Open questions about the spec
None.

## Rules that must always hold
These hold for one target, with or without amounts, for orders and for comparisons.
1. I can follow a derivation or a plan from top to bottom. Each step comes after all of its inputs, a derivation ends with my target, and a plan has every item that I ordered.
2. No item is ever derived from itself. So a compared step never uses the target, even one that's in hand.
3. The cost that I'm told is what the derivation or the plan costs, and no other is cheaper. When costs are added, an input is charged every time it's used. In a comparison, the others are the derivations that end with the same step and keep rule 2.
4. Adding a step never raises a cost, puts a target or an order out of reach, or makes another step unusable.
5. I'm told that a target or an order is blocked only if there's no way to make it, and what I'm told is missing really is.
6. A plan balances. If I carry it out from top to bottom, I never run short, and I'm left with exactly my order.
7. A comparison has exactly one entry for each step that makes the target. If the target isn't in hand and `find_counted` gives it a cost, the first entry has that cost.
8. Beyond one search, a comparison's time goes with the size of its answer.
9. I can release my program with any type of item that README.md allows, also if it says that it must not panic and must terminate.

## Other rules
- For an order and for one target alike, `TooCostly` reads "the cheapest way to make what was asked for costs 9223372036854775807 or more".
- An input that can be made, but only at a cost too large to count, isn't reported as missing. A compared step that needs one is too costly, unless it also lacks an input, and then it's unusable.
- An amount can be too many to count even if it's just what was ordered. The plan is still given.
- A comparison's ties go to the step that's listed first, even a free one that `find_counted` passes over. So its first entry may have another step than `find_counted` takes, at the same cost.
