// Finds the cheapest way to make an item, from steps that each need several inputs at once.

pub module

import ./internal/blockage
import ./internal/orders
import ./internal/search
import ./internal/trim
import ./internal/ways
import ./rules { CountedProblem, Problem, input_amounts, is_ranked, plain_steps }

// A cost can't be negative, since a loop of steps could then make an item cheaper without end.
pub type Cost = Int where it >= 0

// How many of an item are needed or ordered.
pub type Amount = Int where it >= 1

// Every derivation or plan that's returned costs less than this.
pub const cost_limit: Cost = Int.max_value()

// A plan's amounts are exact if they're less than this.
pub const amount_limit: Amount = Int.max_value()

// Makes its output once all of its inputs are in hand. Name an input twice to need two of it. A
// step with no inputs is an item that can be bought.
pub data Step<Item: Owned> { inputs: List<Item>, output: Item, cost: Cost }

pub data Quantity<Item: Owned> { item: Item, amount: Amount }

pub fn Quantity.new(take item: Item, amount: Amount) -> Quantity<Item> { Quantity { item, amount } }

// A step that gives an amount with each input, which counts as naming it that many times. One run
// still makes one item. It's a type of its own, since a new field would break any pattern that
// takes a Step apart.
pub data CountedStep<Item: Owned> { inputs: List<Quantity<Item>>, output: Item, cost: Cost }

// The same step, with an amount of 1 for each time that it names an input.
pub fn Step.counted<Item: Copy + Owned>(self) -> CountedStep<Item> {
  CountedStep { inputs: @inputs.map(item => Quantity(item, 1)), output: @output, cost: @cost }
}

// An item costs what its step does, plus the sum or the maximum of what its inputs do. Use :sum for
// what's spent, such as money, and :max for the time taken when inputs are made side by side.
pub type Measure = sum | max

// Says how one item of a derivation is obtained.
pub data Line<Item: Owned> {
  item: Item,

  // This includes the cost of the inputs.
  cost: Cost,

  // The step's position in the caller's list, or none if the item was in hand at the start.
  step: Size?,

  // For each input as the step lists it, whatever its amount, the position of the earlier line that
  // supplies it.
  sources: List<Size>,
}

// The lines can be carried out in order, and the last is the target's. An item has only one line,
// however often it's used.
pub data Derivation<Item: Owned> { cost: Cost, lines: List<Line<Item>> }

// `step` is a position in the caller's list. `missing` has each of its inputs that can't be made.
pub data BlockedStep<Item: Owned> { step: Size, missing: List<Item> }

// Says what's in the way of a target.
pub data Blockage<Item: Owned> {
  // The steps that make the target, then those that make their missing inputs, and so on.
  steps: List<BlockedStep<Item>>,

  // The missing items that no step makes, which may be the target itself. There are none if the
  // missing items only wait for each other.
  dead_ends: List<Item>,
}

pub type Outcome<Item: Owned> = made(Derivation<Item>) | blocked(Blockage<Item>)

// A plan's amount is :too_many to count if it's amount_limit or more.
pub type Count = exactly(Amount) | too_many

// Says all that a Line does, and how many of its item the order needs.
pub data PlanLine<Item: Owned> {
  item: Item,

  // This is for one of the item.
  cost: Cost,
  step: Size?,
  sources: List<Size>,

  // What's ordered of the item, plus what the later lines use up. That's how often to run the step,
  // or how many to take from what's in hand.
  amount: Count,
}

// The lines can be carried out in order, and leave exactly what was ordered. `cost` is the total.
pub data Plan<Item: Owned> { cost: Cost, lines: List<PlanLine<Item>> }

// `items` has the ordered items that can't be made, once each and in the order's sequence. They're
// the blockage's targets.
pub data BlockedOrder<Item: Owned> { items: List<Item>, blockage: Blockage<Item> }

pub type OrderOutcome<Item: Owned> = planned(Plan<Item>) | blocked(BlockedOrder<Item>)

// A step is :too_costly if its cheapest derivation costs cost_limit or more. It's :unusable if it
// needs the target itself, or an input that can't be made without the target.
pub type WayOutcome<Item: Owned> = made(Derivation<Item>) | too_costly | unusable

// One entry of a comparison. `step` is a position in the caller's list.
pub data Way<Item: Owned> { step: Size, outcome: WayOutcome<Item> }

// The target, or all of the order, can be made, but its cheapest cost is cost_limit or more.
pub data TooCostly {}

TooCostly is Shown {
  fn text(self) -> Text {
    "the cheapest way to make what was asked for costs {cost_limit} or more"
  }
}

// Returns the cheapest derivation of the target, or what's missing to reach it. The items in `have`
// cost nothing, and never run out. It can't use a port, such as the clock or random numbers, so the
// same input always gives the same answer.
pub fn find<Item: Key + Copy + Owned>(
  steps: [Step<Item>],
  have: [Item],
  target: Item,
  measure: Measure,
) -> Outcome<Item> fails TooCostly uses nothing {
  spec asked = Problem { steps, have, measure }.counted()

  // I get the cheapest derivation, or just what's in the target's way. The terms are in rules.stet.
  claim if succeeds { asked.is_answer(target, result) }

  // The target is too costly only if every way is, and blocked exactly when there's no way.
  claim if fails { asked.costs_at_least(target, cost_limit) }
  claim (succeeds and result is :blocked(_)) == not asked.can_make(target)

  // A program that says `must not panic` or `must terminate` proves that again for its own items.
  claim never panics
  claim terminates

  answer(CountedProblem { steps, have, measure, amounts: [] }, target)
}

// Does what `find` does, for steps with amounts.
pub fn find_counted<Item: Key + Copy + Owned>(
  steps: [CountedStep<Item>],
  have: [Item],
  target: Item,
  measure: Measure,
) -> Outcome<Item> fails TooCostly uses nothing {
  spec asked = CountedProblem.of(steps, have, measure)

  claim if succeeds { asked.is_answer(target, result) }
  claim if fails { asked.costs_at_least(target, cost_limit) }
  claim (succeeds and result is :blocked(_)) == not asked.can_make(target)
  claim never panics
  claim terminates

  answer(
    CountedProblem { steps: plain_steps(steps), have, measure, amounts: input_amounts(steps) },
    target,
  )
}

// Does the work of `find` and `find_counted`, which repeat these claims for their callers to read.
fn answer<Item: Key + Copy + Owned>(problem: CountedProblem<Item>, target: Item) -> Outcome<Item>
    fails TooCostly {
  claim if succeeds { problem.is_answer(target, result) }
  claim if fails { problem.costs_at_least(target, cost_limit) }
  claim (succeeds and result is :blocked(_)) == not problem.can_make(target)

  found = search.run(problem, [target])
  position = found.positions.get(target)
    else return :blocked(blockage.explain(problem, [target], found.positions))

  cost = found.lines[position].cost
  if cost == cost_limit { fail TooCostly {} }
  lines = trim.needed_lines(found.lines, [position]).lines
  proof trim.is_still_derivation(problem, found.lines, lines)
  :made(Derivation { cost, lines })
}

// Returns the cheapest plan for a whole order, or what's missing to fill it. If the order lists an
// item twice, the amounts add up.
pub fn plan<Item: Key + Copy + Owned>(
  steps: [CountedStep<Item>],
  have: [Item],
  order: [Quantity<Item>],
  measure: Measure,
) -> OrderOutcome<Item> fails TooCostly uses nothing {
  spec asked = CountedProblem.of(steps, have, measure)

  // I get the cheapest plan, which I can carry out, or just what's in the order's way. The terms
  // are in order_rules.stet.
  claim if succeeds { asked.is_order_answer(order, result) }

  // The order is too costly only if every way is, and blocked exactly when some of it can't be
  // made.
  claim if fails { asked.totals_at_least(order, cost_limit) }
  claim (succeeds and result is :blocked(_))
    == any entry in order { not asked.can_make(entry.item) }

  claim never panics
  claim terminates

  orders.fill(
    CountedProblem { steps: plain_steps(steps), have, measure, amounts: input_amounts(steps) },
    order,
  )
}

// Returns an entry for each step that makes the target, with the cheapest derivation that ends with
// that step and doesn't use the target on the way. Those with a derivation come first, cheapest
// first, and the entries are otherwise in the list's order. It makes no difference whether the
// target is in hand.
pub fn compare<Item: Key + Copy + Owned>(
  steps: [CountedStep<Item>],
  have: [Item],
  target: Item,
  measure: Measure,
) -> List<Way<Item>> uses nothing {
  spec asked = CountedProblem.of(steps, have, measure)

  // Each step has one entry, which is right, and they're in order. The terms are in way_rules.stet.
  claim asked.lists_each_way(target, result)
  claim every way in result { asked.is_outcome_of(way.step, way.outcome) }
  claim is_ranked(result)
  claim never panics
  claim terminates

  var entries = ways.in_list_order(steps, have, target, measure)

  // The sort is stable, so entries that tie stay in the list's order, as do all the marked ones.
  entries.sort_by_int(way => if way.outcome is :made(made) { made.cost } else { cost_limit })
  entries
}
