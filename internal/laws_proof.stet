// Why the laws in proved.stet hold. Most rest on one fact: a derivation still works when there are
// more steps, once its steps are renumbered.
part of proved

spec fn is_same_step<Item: Key + Copy + Owned>(
  problem: CountedProblem<Item>,
  at: Int,
  larger: CountedProblem<Item>,
  to: Int,
) -> Bool {
  0 <= at < problem.steps.size
    and 0 <= to < larger.steps.size
    and problem.steps[at] == larger.steps[to]
    and problem.amounts_for(at) == larger.amounts_for(to)
}

// `larger` is the same problem, but may have more steps.
spec fn is_part_of<Item: Key + Copy + Owned>(
  problem: CountedProblem<Item>,
  larger: CountedProblem<Item>,
) -> Bool {
  larger.have == problem.have
    and larger.measure == problem.measure
    and every at in 0..problem.steps.size {
      any to in 0..larger.steps.size { is_same_step(problem, at, larger, to) }
    }
}

// The same lines, with each step's position looked up in `larger`.
spec fn renumbered<Item: Key + Copy + Owned>(
  lines: [Line<Item>],
  problem: CountedProblem<Item>,
  larger: CountedProblem<Item>,
) -> [Line<Item>] {
  lines.map(line => Line { ..line, step: new_position(line.step, problem, larger) })
}

spec fn new_position<Item: Key + Copy + Owned>(
  position: Size?,
  problem: CountedProblem<Item>,
  larger: CountedProblem<Item>,
) -> Size? {
  at = try position
  Size.of(
    try range_list(0, larger.steps.size).find_where(to => is_same_step(problem, at, larger, to))
  )
}

proof fn carries_over<Item: Key + Copy + Owned>(
  problem: CountedProblem<Item>,
  larger: CountedProblem<Item>,
  lines: [Line<Item>],
) {
  spec moved = renumbered(lines, problem, larger)

  require is_part_of(problem, larger), problem.is_derivation(lines)

  claim larger.is_derivation(moved)
  claim if problem.is_priced(lines) { larger.is_priced(moved) }

  prove every at in 0..lines.size {
    larger.follows(moved, at)
      and larger.true_cost(moved, moved[at]) == problem.true_cost(lines, lines[at])
  } by {
    if lines[at].step is some(step) {
      sources = lines[at].sources
      lemmas.cheaper_inputs(
        problem.measure,
        lines,
        sources,
        moved,
        sources,
        problem.amounts_for(step),
      )
    }
  }
}

proof fn stays_in_reach<Item: Key + Copy + Owned>(
  problem: CountedProblem<Item>,
  larger: CountedProblem<Item>,
  item: Item,
) {
  require is_part_of(problem, larger), problem.can_make(item)

  claim larger.can_make(item)

  prove every other: Candidate<Item> {
    if problem.is_derivation(other.lines) and other.lines.any(line => line.item == item) {
      larger.can_make(item)
    }
  } by {
    carries_over(problem, larger, other.lines)

    // The renumbered lines are the derivation that `larger` has.
    moved = Candidate { lines: renumbered(other.lines, problem, larger) }
    prove larger.is_derivation(moved.lines) and moved.lines.any(line => line.item == item)
  }
}

// Says what `find` and `find_counted` claim, of an answer that's none if the call failed.
spec fn is_right_answer<Item: Key + Copy + Owned>(
  problem: CountedProblem<Item>,
  target: Item,
  answer: Outcome<Item>?,
) -> Bool {
  (answer is some(:blocked(_))) == not problem.can_make(target) and match answer {
    some(outcome) => problem.is_answer(target, outcome)
    none => problem.costs_at_least(target, cost_limit)
  }
}

// The old derivation still works, so it's among those that the new answer has to match.
proof fn answer_carries_over<Item: Key + Copy + Owned>(
  problem: CountedProblem<Item>,
  larger: CountedProblem<Item>,
  target: Item,
  before: Outcome<Item>?,
  after: Outcome<Item>?,
) {
  require is_part_of(problem, larger)
  require is_right_answer(problem, target, before), is_right_answer(larger, target, after)
  claim is_no_worse_answer(after, before)

  if problem.can_make(target) { stays_in_reach(problem, larger, target) }
  if before is some(:made(made)) { carries_over(problem, larger, made.lines) }
}

// The old plan's lines still fill the order, so their total is one that a new plan has to match.
proof fn total_carries_over<Item: Key + Copy + Owned>(
  problem: CountedProblem<Item>,
  larger: CountedProblem<Item>,
  order: [Quantity<Item>],
  lines: [Line<Item>],
) {
  require is_part_of(problem, larger), problem.is_derivation(lines), problem.is_priced(lines)
  require has_lines_for(lines, items_of(order))
  claim every cost: Int {
    if larger.totals_at_least(order, cost) { cost <= total_of(problem.measure, lines, order) }
  }

  carries_over(problem, larger, lines)
  moved = Candidate { lines: renumbered(lines, problem, larger) }
  prove has_lines_for(moved.lines, items_of(order))
  has_same_total(problem.measure, order, lines, moved.lines)
}

proof fn has_same_total<Item: Key + Copy + Owned>(
  measure: Measure,
  order: [Quantity<Item>],
  lines: [Line<Item>],
  moved: [Line<Item>],
) {
  require moved.size == lines.size
  require every at, line in lines { moved[at].item == line.item and moved[at].cost == line.cost }
  claim total_of(measure, moved, order) == total_of(measure, lines, order)
  decreases order.size

  if order.last() is some(last) {
    has_same_total(measure, order[..order.size - 1], lines, moved)
  }
}

// Each derivation that ended with the old step ends with it still, at its new position.
proof fn way_carries_over<Item: Key + Copy + Owned>(
  problem: CountedProblem<Item>,
  larger: CountedProblem<Item>,
  way: Way<Item>,
  to: Size,
) {
  require is_part_of(problem, larger), problem.is_outcome_of(way.step, way.outcome)
  require new_position(way.step, problem, larger) == to
  claim if way.outcome is not :unusable { larger.can_use(to) }
  claim every cost: Int {
    if way.outcome is :made(made) and larger.way_costs_at_least(to, cost) { cost <= made.cost }
  }

  prove every other: Candidate<Item> {
    if problem.ends_with(other.lines, way.step) { larger.can_use(to) }
  } by {
    carries_over(problem, larger, other.lines)
  }

  if way.outcome is :made(made) { carries_over(problem, larger, made.lines) }
}

proof fn is_first_at_best<Item: Key + Copy + Owned>(
  asked: CountedProblem<Item>,
  target: Item,
  best: Derivation<Item>,
  ways: [Way<Item>],
) {
  require not asked.have.has(target),
    asked.costs_at_least(target, best.cost),
    best.cost < cost_limit
  require asked.is_derivation(best.lines), asked.is_priced(best.lines), has_no_repeats(best.lines)
  require best.lines.last() is some(last) and last.item == target and last.cost == best.cost
  require asked.lists_each_way(target, ways), is_ranked(ways)
  require every way in ways { asked.is_outcome_of(way.step, way.outcome) }
  claim ways.size > 0 and ways[0].outcome is :made(made) and made.cost == best.cost

  // The best derivation ends with some step, so that step's entry has to match it.
  prove best.lines.last()?.step is some(step) and asked.ends_with(best.lines, step)

  // The first entry is no dearer than that one, and is itself a derivation of the target.
  prove ways.size > 0 and ways[0].outcome is :made(made) and made.cost <= best.cost
}
