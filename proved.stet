// Laws about two calls. This file is only here for its proofs, and users can't import it.
part internal/laws_proof

import ./cheapest {
  CountedStep, Derivation, Line, Measure, Quantity, Step, Way, WayOutcome, cost_limit,
}
import ./internal/lemmas
import ./rules {
  Candidate, CountedProblem, cost_in, has_lines_for, has_no_repeats, input_amounts, is_ranked,
  items_of, lines_of, plain_steps, total_of,
}

// A generic function is only proved for the types that it's called with.
pub fn holds_for_text(
  steps: [Step<Text>],
  more: [Step<Text>],
  have: [Text],
  target: Text,
  measure: Measure,
) -> Bool {
  proved require every step in steps { more.has(step) }
  claim result

  adding_steps_never_raises_a_cost(steps, more, have, target, measure)
}

pub fn holds_for_int(
  steps: [Step<Int>],
  more: [Step<Int>],
  have: [Int],
  target: Int,
  measure: Measure,
) -> Bool {
  proved require every step in steps { more.has(step) }
  claim result

  adding_steps_never_raises_a_cost(steps, more, have, target, measure)
}

// `more` has all of `steps`, in any order, and may have any others.
fn adding_steps_never_raises_a_cost<Item: Key + Copy + Owned>(
  steps: [Step<Item>],
  more: [Step<Item>],
  have: [Item],
  target: Item,
  measure: Measure,
) -> Bool {
  proved require every step in steps { more.has(step) }
  claim result

  spec asked = CountedProblem { steps, have, measure, amounts: [] }
  spec larger = CountedProblem { steps: more, have, measure, amounts: [] }

  first = cheapest.find(steps, have, target, measure) catch _ {
    // A target that's too costly has no cost to raise, but it has to stay within reach.
    proof stays_in_reach(asked, larger, target)
    outcome = cheapest.find(more, have, target, measure) catch _ { return true }
    return outcome is :made(_)
  }

  :made(before) = first else return true

  // The old derivation still works, so it's among those that the second answer has to match.
  proof carries_over(asked, larger, before.lines)

  second = cheapest.find(more, have, target, measure) catch _ { return false }

  :made(after) = second else return false
  after.cost <= before.cost
}

pub fn holds_with_amounts_for_text(
  steps: [CountedStep<Text>],
  more: [CountedStep<Text>],
  have: [Text],
  target: Text,
  measure: Measure,
) -> Bool {
  proved require every step in steps { more.has(step) }
  claim result

  holds_with_amounts(steps, more, have, target, measure)
}

pub fn holds_with_amounts_for_int(
  steps: [CountedStep<Int>],
  more: [CountedStep<Int>],
  have: [Int],
  target: Int,
  measure: Measure,
) -> Bool {
  proved require every step in steps { more.has(step) }
  claim result

  holds_with_amounts(steps, more, have, target, measure)
}

fn holds_with_amounts<Item: Key + Copy + Owned>(
  steps: [CountedStep<Item>],
  more: [CountedStep<Item>],
  have: [Item],
  target: Item,
  measure: Measure,
) -> Bool {
  proved require every step in steps { more.has(step) }
  claim result

  spec asked = CountedProblem.of(steps, have, measure)
  spec larger = CountedProblem.of(more, have, measure)

  first = cheapest.find_counted(steps, have, target, measure) catch _ {
    proof stays_in_reach(asked, larger, target)
    outcome = cheapest.find_counted(more, have, target, measure) catch _ { return true }
    return outcome is :made(_)
  }

  :made(before) = first else return true
  proof carries_over(asked, larger, before.lines)
  second = cheapest.find_counted(more, have, target, measure) catch _ { return false }

  :made(after) = second else return false
  after.cost <= before.cost
}

pub fn holds_for_orders_of_text(
  steps: [CountedStep<Text>],
  more: [CountedStep<Text>],
  have: [Text],
  order: [Quantity<Text>],
  measure: Measure,
) -> Bool {
  proved require every step in steps { more.has(step) }
  claim result

  holds_for_orders(steps, more, have, order, measure)
}

pub fn holds_for_orders_of_int(
  steps: [CountedStep<Int>],
  more: [CountedStep<Int>],
  have: [Int],
  order: [Quantity<Int>],
  measure: Measure,
) -> Bool {
  proved require every step in steps { more.has(step) }
  claim result

  holds_for_orders(steps, more, have, order, measure)
}

fn holds_for_orders<Item: Key + Copy + Owned>(
  steps: [CountedStep<Item>],
  more: [CountedStep<Item>],
  have: [Item],
  order: [Quantity<Item>],
  measure: Measure,
) -> Bool {
  proved require every step in steps { more.has(step) }
  claim result

  spec asked = CountedProblem.of(steps, have, measure)
  spec larger = CountedProblem.of(more, have, measure)

  prove every entry in order {
    if asked.can_make(entry.item) { larger.can_make(entry.item) }
  } by {
    stays_in_reach(asked, larger, entry.item)
  }

  first = cheapest.plan(steps, have, order, measure) catch _ {
    outcome = cheapest.plan(more, have, order, measure) catch _ { return true }
    return outcome is :planned(_)
  }

  :planned(before) = first else return true
  proof total_carries_over(asked, larger, order, lines_of(before))
  second = cheapest.plan(more, have, order, measure) catch _ { return false }

  :planned(after) = second else return false
  after.cost <= before.cost
}

pub fn holds_for_ways_of_text(
  steps: [CountedStep<Text>],
  more: [CountedStep<Text>],
  have: [Text],
  target: Text,
  measure: Measure,
) -> Bool {
  proved require every step in steps { more.has(step) }
  claim result

  holds_for_ways(steps, more, have, target, measure)
}

pub fn holds_for_ways_of_int(
  steps: [CountedStep<Int>],
  more: [CountedStep<Int>],
  have: [Int],
  target: Int,
  measure: Measure,
) -> Bool {
  proved require every step in steps { more.has(step) }
  claim result

  holds_for_ways(steps, more, have, target, measure)
}

fn holds_for_ways<Item: Key + Copy + Owned>(
  steps: [CountedStep<Item>],
  more: [CountedStep<Item>],
  have: [Item],
  target: Item,
  measure: Measure,
) -> Bool {
  proved require every step in steps { more.has(step) }
  claim result

  spec asked = CountedProblem.of(steps, have, measure)
  spec larger = CountedProblem.of(more, have, measure)

  before = cheapest.compare(steps, have, target, measure)
  after = cheapest.compare(more, have, target, measure)
  for way in before {
    spec to = new_position(way.step, asked, larger) else 0
    proof way_carries_over(asked, larger, way, to)
    prove more[to] == steps[way.step]
    prove any other in after { other.step == to }
    prove every other in after {
      if other.step == to { is_no_worse(other.outcome, way.outcome) }
    }

    if not after.any(
      other => more[other.step] == steps[way.step] and is_no_worse(other.outcome, way.outcome)
    ) {
      return false
    }
  }

  true
}

fn is_no_worse<Item: Key + Copy + Owned>(
  after: WayOutcome<Item>,
  before: WayOutcome<Item>,
) -> Bool {
  match before {
    :made(first) => after is :made(second) and second.cost <= first.cost
    :too_costly => after is not :unusable
    :unusable => true
  }
}

pub fn first_way_wins_for_text(
  steps: [CountedStep<Text>],
  have: [Text],
  target: Text,
  measure: Measure,
) -> Bool {
  claim result

  first_way_wins(steps, have, target, measure)
}

pub fn first_way_wins_for_int(
  steps: [CountedStep<Int>],
  have: [Int],
  target: Int,
  measure: Measure,
) -> Bool {
  claim result

  first_way_wins(steps, have, target, measure)
}

// If the target isn't in hand and has a cost, a comparison's first entry has that cost.
fn first_way_wins<Item: Key + Copy + Owned>(
  steps: [CountedStep<Item>],
  have: [Item],
  target: Item,
  measure: Measure,
) -> Bool {
  claim result

  spec asked = CountedProblem.of(steps, have, measure)

  if have.has(target) { return true }
  outcome = cheapest.find_counted(steps, have, target, measure) catch _ { return true }
  :made(best) = outcome else return true
  ways = cheapest.compare(steps, have, target, measure)
  proof is_first_at_best(asked, target, best, ways)
  ways.first() is some(first) and first.outcome is :made(made) and made.cost == best.cost
}
