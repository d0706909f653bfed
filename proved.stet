// Five laws, each about two calls. A law is a function that makes the calls, and is proved to
// return true. This file is only here for its proofs, and users can't import it.
//
// In the laws about adding steps, `more` has all of `steps`, in any order, and may have any others.
part internal/laws_proof

import ./cheapest {
  CountedStep, Derivation, Line, Measure, Outcome, Quantity, Step, Way, WayOutcome, cost_limit,
}
import ./internal/lemmas
import ./rules {
  Candidate, CountedProblem, has_lines_for, has_no_repeats, is_ranked, items_of, lines_of, total_of,
}

// Adding steps never raises the cost that `find` gives, or puts the target out of reach.
fn adding_steps_never_raises_a_cost<Item: Key + Copy + Owned>(
  steps: [Step<Item>],
  more: [Step<Item>],
  have: [Item],
  target: Item,
  measure: Measure,
) -> Bool {
  proved require every step in steps { more.has(step) }
  claim result

  spec asked = CountedProblem { steps, have, measure, amounts: [] }
  spec larger = CountedProblem { steps: more, have, measure, amounts: [] }

  before: Outcome<Item>? = cheapest.find(steps, have, target, measure) catch _ { none }
  after: Outcome<Item>? = cheapest.find(more, have, target, measure) catch _ { none }
  proof answer_carries_over(asked, larger, target, before, after)
  is_no_worse_answer(after, before)
}

// The same holds for `find_counted`. It's a law of its own, since a law has to make the real call.
fn adding_counted_steps_never_raises_a_cost<Item: Key + Copy + Owned>(
  steps: [CountedStep<Item>],
  more: [CountedStep<Item>],
  have: [Item],
  target: Item,
  measure: Measure,
) -> Bool {
  proved require every step in steps { more.has(step) }
  claim result

  spec asked = CountedProblem.of(steps, have, measure)
  spec larger = CountedProblem.of(more, have, measure)

  before: Outcome<Item>? = cheapest.find_counted(steps, have, target, measure) catch _ { none }
  after: Outcome<Item>? = cheapest.find_counted(more, have, target, measure) catch _ { none }
  proof answer_carries_over(asked, larger, target, before, after)
  is_no_worse_answer(after, before)
}

// An answer is none if the target is too costly. That has no cost to raise, but has to stay in
// reach.
fn is_no_worse_answer<Item: Key + Copy + Owned>(
  after: Outcome<Item>?,
  before: Outcome<Item>?,
) -> Bool {
  match before {
    some(:made(first)) => after is some(:made(second)) and second.cost <= first.cost
    none => after is not some(:blocked(_))
    some(:blocked(_)) => true
  }
}

// Adding steps never raises an order's total, or puts the order out of reach.
fn adding_steps_never_raises_a_total<Item: Key + Copy + Owned>(
  steps: [CountedStep<Item>],
  more: [CountedStep<Item>],
  have: [Item],
  order: [Quantity<Item>],
  measure: Measure,
) -> Bool {
  proved require every step in steps { more.has(step) }
  claim result

  spec asked = CountedProblem.of(steps, have, measure)
  spec larger = CountedProblem.of(more, have, measure)

  prove every entry in order {
    if asked.can_make(entry.item) { larger.can_make(entry.item) }
  } by {
    stays_in_reach(asked, larger, entry.item)
  }

  first = cheapest.plan(steps, have, order, measure) catch _ {
    outcome = cheapest.plan(more, have, order, measure) catch _ { return true }
    return outcome is :planned(_)
  }

  :planned(before) = first else return true
  proof total_carries_over(asked, larger, order, lines_of(before))
  second = cheapest.plan(more, have, order, measure) catch _ { return false }

  :planned(after) = second else return false
  after.cost <= before.cost
}

// Adding steps never removes an entry from a comparison, raises its cost or makes it unusable.
fn adding_steps_never_worsens_a_way<Item: Key + Copy + Owned>(
  steps: [CountedStep<Item>],
  more: [CountedStep<Item>],
  have: [Item],
  target: Item,
  measure: Measure,
) -> Bool {
  proved require every step in steps { more.has(step) }
  claim result

  spec asked = CountedProblem.of(steps, have, measure)
  spec larger = CountedProblem.of(more, have, measure)

  before = cheapest.compare(steps, have, target, measure)
  after = cheapest.compare(more, have, target, measure)
  for way in before {
    spec to = new_position(way.step, asked, larger) else 0
    proof way_carries_over(asked, larger, way, to)
    prove more[to] == steps[way.step]
    prove any other in after { other.step == to }
    prove every other in after {
      if other.step == to { is_no_worse_way(other.outcome, way.outcome) }
    }

    if not after.any(
      other => more[other.step] == steps[way.step] and is_no_worse_way(other.outcome, way.outcome)
    ) {
      return false
    }
  }

  true
}

fn is_no_worse_way<Item: Key + Copy + Owned>(
  after: WayOutcome<Item>,
  before: WayOutcome<Item>,
) -> Bool {
  match before {
    :made(first) => after is :made(second) and second.cost <= first.cost
    :too_costly => after is not :unusable
    :unusable => true
  }
}

// If the target isn't in hand and has a cost, a comparison's first entry has that cost.
fn first_way_has_the_least_cost<Item: Key + Copy + Owned>(
  steps: [CountedStep<Item>],
  have: [Item],
  target: Item,
  measure: Measure,
) -> Bool {
  claim result

  spec asked = CountedProblem.of(steps, have, measure)

  if have.has(target) { return true }
  outcome = cheapest.find_counted(steps, have, target, measure) catch _ { return true }
  :made(best) = outcome else return true
  ways = cheapest.compare(steps, have, target, measure)
  proof is_first_at_best(asked, target, best, ways)
  ways.first() is some(first) and first.outcome is :made(made) and made.cost == best.cost
}

// A generic function is only proved for the types that it's called with. So the rest of this file
// calls each law, and with it each of the package's calls, on any arguments of Text and of Int.
pub data Arguments<Item: Key + Copy + Owned> {
  steps: [Step<Item>],
  more: [Step<Item>],
  counted: [CountedStep<Item>],
  more_counted: [CountedStep<Item>],
  have: [Item],
  target: Item,
  order: [Quantity<Item>],
  measure: Measure,
} where steps.all(step => more.has(step)) and counted.all(step => more_counted.has(step))

pub fn laws_hold_for_text_and_int(texts: Arguments<Text>, ints: Arguments<Int>) -> Bool {
  claim result

  laws_hold(texts) and laws_hold(ints)
}

fn laws_hold<Item: Key + Copy + Owned>(arguments: Arguments<Item>) -> Bool {
  claim result

  Arguments { steps, more, counted, more_counted, have, target, order, measure } = arguments
  adding_steps_never_raises_a_cost(steps, more, have, target, measure)
    and adding_counted_steps_never_raises_a_cost(counted, more_counted, have, target, measure)
    and adding_steps_never_raises_a_total(counted, more_counted, have, order, measure)
    and adding_steps_never_worsens_a_way(counted, more_counted, have, target, measure)
    and first_way_has_the_least_cost(counted, have, target, measure)
}
