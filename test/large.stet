// Runs the package on a million steps, in the shapes that would show a quadratic loop or a deep
// recursion, and checks each answer and how long it takes.
import cheapest { CountedStep, Measure, Outcome, Quantity, Step, TooCostly }
import random
import ./support/timing { judge, timed }

const size = 1_000_000

// The slowest shape takes a second or two. This leaves room for a slow or busy machine.
const time_limit = 30s

// Times a call that describes its answer, and compares that with what's expected.
fn check_call(shape: Str, expected: Str, call: fn() -> Text fails TooCostly) {
  (answer, elapsed) = timed(() => call())
  judge("{shape}: {answer}", answer == expected, elapsed, time_limit)
}

fn summary(outcome: Outcome<Int>) -> Text {
  match outcome {
    :made(derivation) => "costs {derivation.cost}"
    :blocked(blockage) => "{blockage.steps.size} blocked, {blockage.dead_ends.size} dead ends"
  }
}

fn check(shape: Str, steps: [Step<Int>], have: [Int], measure: Measure, expected: Str) {
  check_call(shape, expected, () => summary(cheapest.find(steps, have, size, measure)))
}

// Each item needs two of the one before, and the steps are listed last to first.
fn check_chain() {
  steps = List.filled_by(size, n => Step<Int> {
    inputs: [size - n - 1, size - n - 1],
    output: size - n,
    cost: 1,
  })

  check("a long chain", steps, [0], :max, "costs {size}")
  check("a long chain with no start", steps, [], :max, "{size} blocked, 1 dead ends")
}

// One step needs every other item, and they're settled in the order that it names them.
fn check_wide_step() {
  var steps = List.filled_by(size, n => Step<Int> { inputs: [-1], output: n, cost: n })
  steps.push(Step { inputs: List.filled_by(size, n => n), output: size, cost: 0 })
  check("a wide step", steps, [-1], :sum, "costs {size * (size - 1) / 2}")
  check("a wide step with no inputs made", steps[size..], [], :sum, "1 blocked, {size} dead ends")
}

// Every step waits for the same item, and then they all tie for the target.
fn check_rivals() {
  var steps = List.filled(size, Step<Int> { inputs: [0], output: size, cost: 1 })
  check("many rivals that lack one input", steps, [], :sum, "{size} blocked, 1 dead ends")
  steps.push(Step { inputs: [], output: 0, cost: 1 })
  check("many rivals that tie", steps, [], :sum, "costs 2")
}

// Inputs are numbered below their output, so one pass in order gives the costs to expect.
fn check_tangle() {
  var rng = random.new(1), steps = List<Step<Int>>(), costs: List<Int> = [0]
  for place in 1..=size / 4 {
    var least = Int.max_value()
    for _ in 0..4 {
      inputs = List.filled_by(3, _ => rng.below(place))
      cost = rng.below(1_000)
      least = min(least, cost + inputs.sum(input => costs[input]))
      steps.push(Step { inputs: inputs.map(input => input * 4), output: place * 4, cost })
    }

    costs.push(least)
  }

  rng.shuffle(edit steps)
  check("a random tangle", steps, [0], :sum, "costs {costs[size / 4]}")
}

// `amount_of` gives the amount to expect of each item, or none if it's too many to count.
fn check_order(
  shape: Str,
  steps: [CountedStep<Int>],
  have: [Int],
  order: [Quantity<Int>],
  measure: Measure,
  expected: Str,
  amount_of: fn(Int) -> Int?,
) {
  check_call(shape, expected, () => match cheapest.plan(steps, have, order, measure) {
    :planned(plan) => {
      right = plan.lines.count(line => match line.amount {
        :exactly(n) => amount_of(line.item) == n
        :too_many => amount_of(line.item) is none
      })

      "costs {plan.cost}, {right} of {plan.lines.size} amounts right"
    }
    :blocked(found) => "{found.items.size} items and {found.blockage.steps.size} steps blocked"
  })
}

// Each item is made from the one before, and every one of them is ordered.
fn check_ordered_chain() {
  steps =
    List.filled_by(size, n => CountedStep<Int> { inputs: [Quantity(n, 1)], output: n + 1, cost: 1 })
  order = List.filled_by(size, n => Quantity(n + 1, 1))
  expected = "costs 500000500000, 1000001 of 1000001 amounts right"
  check_order(
    "an order of a whole chain",
    steps,
    [0],
    order,
    :sum,
    expected,
    k => min(size + 1 - k, size),
  )

  blocked = "{size} items and {size} steps blocked"
  check_order("the same with no start", steps, [], order.reversed(), :sum, blocked, _ => none)
}

// Each item needs 2^40 of the one before, so all but the last two are too many to count.
fn check_huge_amounts() {
  steps = List.filled_by(size, n => CountedStep<Int> {
    inputs: [Quantity(n, 1 << 40)],
    output: n + 1,
    cost: 1,
  })

  expected = "costs {size}, 1000001 of 1000001 amounts right"
  check_order("huge amounts", steps, [0], [Quantity(size, 1)], :max, expected, k => match size - k {
    0 => 1
    1 => 1 << 40
    else => none
  })

  check_call("one target with huge amounts", "costs {size}", () => {
    summary(cheapest.find_counted(steps, [0], size, :max))
  })
}

// One step lists the same input a million times, and the order lists its output as often.
fn check_repeats() {
  steps = [CountedStep<Int> { inputs: List.filled(size, Quantity(0, 3)), output: 1, cost: 1 }]
  order = List.filled(size, Quantity(1, 2))
  expected = "costs {2 * size}, 2 of 2 amounts right"
  check_order(
    "many repeats",
    steps,
    [0],
    order,
    :sum,
    expected,
    k => [6 * size * size, 2 * size][k],
  )
}

// The target is -1. `expected` has the number of entries, and the first three of them.
fn check_comparison(shape: Str, steps: [CountedStep<Int>], have: [Int], expected: Str) {
  check_call(shape, expected, () => {
    ways = cheapest.compare(steps, have, -1, :sum)
    first = ways.first_items(3).map(way => match way.outcome {
      :made(made) => "{way.step} at {made.cost} in {made.lines.size} lines"
      :too_costly => "{way.step} too costly"
      :unusable => "{way.step} unusable"
    })

    "{ways.size} ways: {first.join(", ")}"
  })
}

// A prize is made from the end of a chain, from near its start, or from its first link.
fn check_compared_chain() {
  var steps =
    List.filled_by(size, n => CountedStep<Int> { inputs: [Quantity(n, 1)], output: n + 1, cost: 1 })
  for item in [size, 1_000, 1] {
    steps.push(CountedStep { inputs: [Quantity(item, 1)], output: -1, cost: 1 })
  }

  expected = "3 ways: 1000002 at 2 in 3 lines, 1000001 at 1001 in 1002 lines, "
    + "1000000 at 1000001 in 1000002 lines"
  check_comparison("three ways along a chain", steps, [0], expected)
}

// Every step but one makes the target from the same input, and the cheapest is listed last.
fn check_compared_rivals() {
  var steps = List.filled_by(size, n => CountedStep<Int> {
    inputs: [Quantity(0, 2)],
    output: -1,
    cost: size - n,
  })

  steps.push(CountedStep { inputs: [], output: 0, cost: 1 })
  expected = "1000000 ways: 999999 at 3 in 2 lines, 999998 at 4 in 2 lines, 999997 at 5 in 2 lines"
  check_comparison("a million ways", steps, [], expected)
}

fn main() {
  check_chain()
  check_wide_step()
  check_rivals()
  check_tangle()
  check_ordered_chain()
  check_huge_amounts()
  check_repeats()
  check_compared_chain()
  check_compared_rivals()
}
