// Laws about two calls. This file is only here for its proofs, and users can't import it.
import ./cheapest {
  CountedStep, Derivation, Line, Measure, Quantity, Step, Way, WayOutcome, cost_limit,
}
import ./internal/lemmas
import ./rules {
  Candidate, CountedProblem, cost_in, has_lines_for, has_no_repeats, input_amounts, is_ranked,
  items_of, lines_of, plain_steps, total_of,
}

// A generic function is only proved for the types that it's called with.
pub fn holds_for_text(
  steps: [Step<Text>],
  more: [Step<Text>],
  have: [Text],
  target: Text,
  measure: Measure,
) -> Bool {
  proved require every step in steps { more.has(step) }
  claim result

  adding_steps_never_raises_a_cost(steps, more, have, target, measure)
}

pub fn holds_for_int(
  steps: [Step<Int>],
  more: [Step<Int>],
  have: [Int],
  target: Int,
  measure: Measure,
) -> Bool {
  proved require every step in steps { more.has(step) }
  claim result

  adding_steps_never_raises_a_cost(steps, more, have, target, measure)
}

// `more` has all of `steps`, in any order, and may have any others.
fn adding_steps_never_raises_a_cost<Item: Key + Copy + Owned>(
  steps: [Step<Item>],
  more: [Step<Item>],
  have: [Item],
  target: Item,
  measure: Measure,
) -> Bool {
  proved require every step in steps { more.has(step) }
  claim result

  spec asked = CountedProblem { steps, have, measure, amounts: [] }
  spec larger = CountedProblem { steps: more, have, measure, amounts: [] }

  first = cheapest.find(steps, have, target, measure) catch _ {
    // A target that's too costly has no cost to raise, but it has to stay within reach.
    proof stays_in_reach(asked, larger, target)
    outcome = cheapest.find(more, have, target, measure) catch _ { return true }
    return outcome is :made(_)
  }

  :made(before) = first else return true

  // The old derivation still works, so it's among those that the second answer has to match.
  proof carries_over(asked, larger, before.lines)

  second = cheapest.find(more, have, target, measure) catch _ { return false }

  :made(after) = second else return false
  after.cost <= before.cost
}

pub fn holds_with_amounts_for_text(
  steps: [CountedStep<Text>],
  more: [CountedStep<Text>],
  have: [Text],
  target: Text,
  measure: Measure,
) -> Bool {
  proved require every step in steps { more.has(step) }
  claim result

  holds_with_amounts(steps, more, have, target, measure)
}

pub fn holds_with_amounts_for_int(
  steps: [CountedStep<Int>],
  more: [CountedStep<Int>],
  have: [Int],
  target: Int,
  measure: Measure,
) -> Bool {
  proved require every step in steps { more.has(step) }
  claim result

  holds_with_amounts(steps, more, have, target, measure)
}

fn holds_with_amounts<Item: Key + Copy + Owned>(
  steps: [CountedStep<Item>],
  more: [CountedStep<Item>],
  have: [Item],
  target: Item,
  measure: Measure,
) -> Bool {
  proved require every step in steps { more.has(step) }
  claim result

  spec asked = CountedProblem.of(steps, have, measure)
  spec larger = CountedProblem.of(more, have, measure)

  first = cheapest.find_counted(steps, have, target, measure) catch _ {
    proof stays_in_reach(asked, larger, target)
    outcome = cheapest.find_counted(more, have, target, measure) catch _ { return true }
    return outcome is :made(_)
  }

  :made(before) = first else return true
  proof carries_over(asked, larger, before.lines)
  second = cheapest.find_counted(more, have, target, measure) catch _ { return false }

  :made(after) = second else return false
  after.cost <= before.cost
}

pub fn holds_for_orders_of_text(
  steps: [CountedStep<Text>],
  more: [CountedStep<Text>],
  have: [Text],
  order: [Quantity<Text>],
  measure: Measure,
) -> Bool {
  proved require every step in steps { more.has(step) }
  claim result

  holds_for_orders(steps, more, have, order, measure)
}

pub fn holds_for_orders_of_int(
  steps: [CountedStep<Int>],
  more: [CountedStep<Int>],
  have: [Int],
  order: [Quantity<Int>],
  measure: Measure,
) -> Bool {
  proved require every step in steps { more.has(step) }
  claim result

  holds_for_orders(steps, more, have, order, measure)
}

fn holds_for_orders<Item: Key + Copy + Owned>(
  steps: [CountedStep<Item>],
  more: [CountedStep<Item>],
  have: [Item],
  order: [Quantity<Item>],
  measure: Measure,
) -> Bool {
  proved require every step in steps { more.has(step) }
  claim result

  spec asked = CountedProblem.of(steps, have, measure)
  spec larger = CountedProblem.of(more, have, measure)

  prove every entry in order {
    if asked.can_make(entry.item) { larger.can_make(entry.item) }
  } by {
    stays_in_reach(asked, larger, entry.item)
  }

  first = cheapest.plan(steps, have, order, measure) catch _ {
    outcome = cheapest.plan(more, have, order, measure) catch _ { return true }
    return outcome is :planned(_)
  }

  :planned(before) = first else return true
  proof total_carries_over(asked, larger, order, lines_of(before))
  second = cheapest.plan(more, have, order, measure) catch _ { return false }

  :planned(after) = second else return false
  after.cost <= before.cost
}

pub fn holds_for_ways_of_text(
  steps: [CountedStep<Text>],
  more: [CountedStep<Text>],
  have: [Text],
  target: Text,
  measure: Measure,
) -> Bool {
  proved require every step in steps { more.has(step) }
  claim result

  holds_for_ways(steps, more, have, target, measure)
}

pub fn holds_for_ways_of_int(
  steps: [CountedStep<Int>],
  more: [CountedStep<Int>],
  have: [Int],
  target: Int,
  measure: Measure,
) -> Bool {
  proved require every step in steps { more.has(step) }
  claim result

  holds_for_ways(steps, more, have, target, measure)
}

fn holds_for_ways<Item: Key + Copy + Owned>(
  steps: [CountedStep<Item>],
  more: [CountedStep<Item>],
  have: [Item],
  target: Item,
  measure: Measure,
) -> Bool {
  proved require every step in steps { more.has(step) }
  claim result

  spec asked = CountedProblem.of(steps, have, measure)
  spec larger = CountedProblem.of(more, have, measure)

  before = cheapest.compare(steps, have, target, measure)
  after = cheapest.compare(more, have, target, measure)
  for way in before {
    spec to = new_position(way.step, asked, larger) else 0
    proof way_carries_over(asked, larger, way, to)
    prove more[to] == steps[way.step]
    prove any other in after { other.step == to }
    prove every other in after {
      if other.step == to { is_no_worse(other.outcome, way.outcome) }
    }

    if not after.any(
      other => more[other.step] == steps[way.step] and is_no_worse(other.outcome, way.outcome)
    ) {
      return false
    }
  }

  true
}

fn is_no_worse<Item: Key + Copy + Owned>(
  after: WayOutcome<Item>,
  before: WayOutcome<Item>,
) -> Bool {
  match before {
    :made(first) => after is :made(second) and second.cost <= first.cost
    :too_costly => after is not :unusable
    :unusable => true
  }
}

pub fn first_way_wins_for_text(
  steps: [CountedStep<Text>],
  have: [Text],
  target: Text,
  measure: Measure,
) -> Bool {
  claim result

  first_way_wins(steps, have, target, measure)
}

pub fn first_way_wins_for_int(
  steps: [CountedStep<Int>],
  have: [Int],
  target: Int,
  measure: Measure,
) -> Bool {
  claim result

  first_way_wins(steps, have, target, measure)
}

// If the target isn't in hand and has a cost, a comparison's first entry has that cost.
fn first_way_wins<Item: Key + Copy + Owned>(
  steps: [CountedStep<Item>],
  have: [Item],
  target: Item,
  measure: Measure,
) -> Bool {
  claim result

  spec asked = CountedProblem.of(steps, have, measure)

  if have.has(target) { return true }
  outcome = cheapest.find_counted(steps, have, target, measure) catch _ { return true }
  :made(best) = outcome else return true
  ways = cheapest.compare(steps, have, target, measure)
  proof is_first_at_best(asked, target, best, ways)
  ways.first() is some(first) and first.outcome is :made(made) and made.cost == best.cost
}

proof fn is_first_at_best<Item: Key + Copy + Owned>(
  asked: CountedProblem<Item>,
  target: Item,
  best: Derivation<Item>,
  ways: [Way<Item>],
) {
  require not asked.have.has(target),
    asked.costs_at_least(target, best.cost),
    best.cost < cost_limit
  require asked.is_derivation(best.lines), asked.is_priced(best.lines), has_no_repeats(best.lines)
  require best.lines.last() is some(last) and last.item == target and last.cost == best.cost
  require asked.lists_each_way(target, ways), is_ranked(ways)
  require every way in ways { asked.is_outcome_of(way.step, way.outcome) }
  claim ways.size > 0 and ways[0].outcome is :made(made) and made.cost == best.cost

  // The best derivation ends with some step, so that step's entry has to match it.
  prove best.lines.last()?.step is some(step) and asked.ends_with(best.lines, step)

  // The first entry is no dearer than that one, and is itself a derivation of the target.
  prove ways.size > 0 and ways[0].outcome is :made(made) and made.cost <= best.cost
}

spec fn is_same_step<Item: Key + Copy + Owned>(
  problem: CountedProblem<Item>,
  at: Int,
  larger: CountedProblem<Item>,
  to: Int,
) -> Bool {
  0 <= at < problem.steps.size
    and 0 <= to < larger.steps.size
    and problem.steps[at] == larger.steps[to]
    and problem.amounts_for(at) == larger.amounts_for(to)
}

// `larger` is the same problem, but may have more steps.
spec fn is_part_of<Item: Key + Copy + Owned>(
  problem: CountedProblem<Item>,
  larger: CountedProblem<Item>,
) -> Bool {
  larger.have == problem.have
    and larger.measure == problem.measure
    and larger.steps.size <= 1 << 48
    and every at in 0..problem.steps.size {
      any to in 0..larger.steps.size { is_same_step(problem, at, larger, to) }
    }
}

// The same lines, with each step's position looked up in `larger`.
spec fn renumbered<Item: Key + Copy + Owned>(
  lines: [Line<Item>],
  problem: CountedProblem<Item>,
  larger: CountedProblem<Item>,
) -> [Line<Item>] {
  lines.map(line => Line { ..line, step: new_position(line.step, problem, larger) })
}

spec fn new_position<Item: Key + Copy + Owned>(
  position: Size?,
  problem: CountedProblem<Item>,
  larger: CountedProblem<Item>,
) -> Size? {
  at = try position
  Size.of(
    try range_list(0, larger.steps.size).find_where(to => is_same_step(problem, at, larger, to))
  )
}

proof fn carries_over<Item: Key + Copy + Owned>(
  problem: CountedProblem<Item>,
  larger: CountedProblem<Item>,
  lines: [Line<Item>],
) {
  spec moved = renumbered(lines, problem, larger)

  require is_part_of(problem, larger), problem.is_derivation(lines)

  claim larger.is_derivation(moved)
  claim if problem.is_priced(lines) { larger.is_priced(moved) }

  prove every at in 0..lines.size {
    larger.follows(moved, at)
      and larger.true_cost(moved, moved[at]) == problem.true_cost(lines, lines[at])
  } by {
    if lines[at].step is some(step) {
      sources = lines[at].sources
      lemmas.cheaper_inputs(
        problem.measure,
        lines,
        sources,
        moved,
        sources,
        problem.amounts_for(step),
      )
    }
  }
}

proof fn stays_in_reach<Item: Key + Copy + Owned>(
  problem: CountedProblem<Item>,
  larger: CountedProblem<Item>,
  item: Item,
) {
  require is_part_of(problem, larger), problem.can_make(item)

  claim larger.can_make(item)

  prove every other: Candidate<Item> {
    if problem.is_derivation(other.lines) and other.lines.any(line => line.item == item) {
      larger.can_make(item)
    }
  } by {
    carries_over(problem, larger, other.lines)

    // The renumbered lines are the derivation that `larger` has.
    moved = Candidate { lines: renumbered(other.lines, problem, larger) }
    prove larger.is_derivation(moved.lines) and moved.lines.any(line => line.item == item)
  }
}

// The old plan's lines still fill the order, so their total is one that a new plan has to match.
proof fn total_carries_over<Item: Key + Copy + Owned>(
  problem: CountedProblem<Item>,
  larger: CountedProblem<Item>,
  order: [Quantity<Item>],
  lines: [Line<Item>],
) {
  require is_part_of(problem, larger), problem.is_derivation(lines), problem.is_priced(lines)
  require has_lines_for(lines, items_of(order))
  claim every cost: Int {
    if larger.totals_at_least(order, cost) { cost <= total_of(problem.measure, lines, order) }
  }

  carries_over(problem, larger, lines)
  moved = Candidate { lines: renumbered(lines, problem, larger) }
  prove has_lines_for(moved.lines, items_of(order))
  has_same_total(problem.measure, order, lines, moved.lines)
}

proof fn has_same_total<Item: Key + Copy + Owned>(
  measure: Measure,
  order: [Quantity<Item>],
  lines: [Line<Item>],
  moved: [Line<Item>],
) {
  require moved.size == lines.size
  require every at, line in lines { moved[at].item == line.item and moved[at].cost == line.cost }
  claim total_of(measure, moved, order) == total_of(measure, lines, order)
  decreases order.size

  if order.last() is some(last) {
    has_same_total(measure, order[..order.size - 1], lines, moved)
  }
}

// Each derivation that ended with the old step ends with it still, at its new position.
proof fn way_carries_over<Item: Key + Copy + Owned>(
  problem: CountedProblem<Item>,
  larger: CountedProblem<Item>,
  way: Way<Item>,
  to: Size,
) {
  require is_part_of(problem, larger), problem.is_outcome_of(way.step, way.outcome)
  require new_position(way.step, problem, larger) == to
  claim if way.outcome is not :unusable { larger.can_use(to) }
  claim every cost: Int {
    if way.outcome is :made(made) and larger.way_costs_at_least(to, cost) { cost <= made.cost }
  }

  prove every other: Candidate<Item> {
    if problem.ends_with(other.lines, way.step) { larger.can_use(to) }
  } by {
    carries_over(problem, larger, other.lines)
  }

  if way.outcome is :made(made) { carries_over(problem, larger, made.lines) }
}
