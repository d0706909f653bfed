// A law about two calls of `find`. This file is only here for its proofs, and users can't import
// it.
import ./cheapest { Line, Measure, Step }
import ./internal/lemmas
import ./rules { Candidate, Problem }

// A generic function is only proved for the types that it's called with.
pub fn holds_for_text(
  steps: [Step<Text>],
  more: [Step<Text>],
  have: [Text],
  target: Text,
  measure: Measure,
) -> Bool {
  proved require every step in steps { more.has(step) }
  claim result

  adding_steps_never_raises_a_cost(steps, more, have, target, measure)
}

pub fn holds_for_int(
  steps: [Step<Int>],
  more: [Step<Int>],
  have: [Int],
  target: Int,
  measure: Measure,
) -> Bool {
  proved require every step in steps { more.has(step) }
  claim result

  adding_steps_never_raises_a_cost(steps, more, have, target, measure)
}

// `more` has all of `steps`, in any order, and may have any others.
fn adding_steps_never_raises_a_cost<Item: Key + Copy + Owned>(
  steps: [Step<Item>],
  more: [Step<Item>],
  have: [Item],
  target: Item,
  measure: Measure,
) -> Bool {
  proved require every step in steps { more.has(step) }
  claim result

  first = cheapest.find(steps, have, target, measure) catch _ {
    // A target that's too costly has no cost to raise, but it has to stay within reach.
    proof stays_in_reach(Problem { steps, have, measure }, more, target)
    outcome = cheapest.find(more, have, target, measure) catch _ { return true }
    return outcome is :made(_)
  }

  :made(before) = first else return true

  // The old derivation still works, so it's among those that the second answer has to match.
  proof carries_over(Problem { steps, have, measure }, more, before.lines)

  second = cheapest.find(more, have, target, measure) catch _ { return false }

  :made(after) = second else return false
  after.cost <= before.cost
}

// The same lines, with each step's position looked up in `more`.
spec fn renumbered<Item: Key + Copy + Owned>(
  lines: [Line<Item>],
  steps: [Step<Item>],
  more: [Step<Item>],
) -> [Line<Item>] {
  lines.map(line => Line { ..line, step: new_position(line.step, steps, more) })
}

spec fn new_position<Item: Key + Copy + Owned>(
  position: Size?,
  steps: [Step<Item>],
  more: [Step<Item>],
) -> Size? {
  step = try steps.get(try position)
  Size.of(try more.find_where(other => other == step))
}

proof fn carries_over<Item: Key + Copy + Owned>(
  problem: Problem<Item>,
  more: [Step<Item>],
  lines: [Line<Item>],
) {
  spec larger = Problem { ..problem, steps: more }
  spec moved = renumbered(lines, problem.steps, more)

  require more.size <= 1 << 48, every step in problem.steps { more.has(step) }
  require problem.is_derivation(lines)

  claim larger.is_derivation(moved)
  claim if problem.is_priced(lines) { larger.is_priced(moved) }

  prove every at in 0..lines.size {
    larger.follows(moved, at)
      and larger.true_cost(moved, moved[at]) == problem.true_cost(lines, lines[at])
  } by {
    lemmas.cheaper_inputs(
      problem.measure,
      lines,
      lines[at].sources,
      moved,
      lines[at].sources,
      problem.amounts_for(lines[at].step else 0),
    )
  }
}

proof fn stays_in_reach<Item: Key + Copy + Owned>(
  problem: Problem<Item>,
  more: [Step<Item>],
  item: Item,
) {
  spec larger = Problem { ..problem, steps: more }

  require more.size <= 1 << 48, every step in problem.steps { more.has(step) }
  require problem.can_make(item)

  claim larger.can_make(item)

  prove every other: Candidate<Item> {
    if problem.is_derivation(other.lines) and other.lines.any(line => line.item == item) {
      larger.can_make(item)
    }
  } by {
    carries_over(problem, more, other.lines)
    moved = Candidate { lines: renumbered(other.lines, problem.steps, more) }
    prove larger.is_derivation(moved.lines) and moved.lines.any(line => line.item == item)
  }
}
