// Checks that a comparison isn't slowed by the items that its entries don't use.
import cheapest { CountedStep, Derivation, Line, Quantity, Way }
import ./support/timing { judge, timed }

const ways = 100_000
const clutter = 1_000_000

// The parts are numbered from 0, and the unrelated items are below the prize.
const prize = -1

fn unrelated() -> List<Int> { List.filled_by(clutter, n => prize - 1 - n) }

// Each takes well under a second. The limit leaves room for a slow or busy machine.
fn check(shape: Str, steps: [CountedStep<Int>], expected: [Way<Int>]) {
  have = unrelated()
  (found, elapsed) = timed(() => cheapest.compare(steps, have, prize, :sum))
  judge(shape, found == expected, elapsed, 10s)
}

fn check_bought() {
  steps = List.filled_by(ways, k => CountedStep<Int> { inputs: [], output: prize, cost: ways - k })
  expected = List.filled_by(ways, n => {
    line = Line<Int> { item: prize, cost: n + 1, step: ways - 1 - n, sources: [] }
    Way<Int> { step: ways - 1 - n, outcome: :made(Derivation { cost: n + 1, lines: [line] }) }
  })

  check("a prize that's bought", steps, expected)
}

fn check_made_from_parts() {
  var steps = List<CountedStep<Int>>(), expected = List<Way<Int>>()
  for k in 0..ways {
    steps.push(CountedStep { inputs: [], output: k, cost: k })
    steps.push(CountedStep { inputs: [Quantity(k, 1)], output: prize, cost: 1 })
    lines: List<Line<Int>> = [
      Line { item: k, cost: k, step: 2 * k, sources: [] },
      Line { item: prize, cost: k + 1, step: 2 * k + 1, sources: [0] },
    ]

    expected.push(Way { step: 2 * k + 1, outcome: :made(Derivation { cost: k + 1, lines }) })
  }

  check("a prize that's made from a part", steps, expected)
}

// How the unrelated items come to be reached by the search.
type Clutter = in_hand | bought | chained

// What each way needs. A part is dearer than all the clutter, and item 0 is in hand, so their lines
// are at the two ends of the search.
type Needs = nothing | shared_part | own_part | missing_part

fn with_clutter(
  kind: Clutter,
  take steps: List<CountedStep<Int>>,
) -> (List<CountedStep<Int>>, List<Int>) {
  items = List.filled_by(clutter / 5, n => prize - 1 - n)
  if kind is :in_hand { return (steps, items + [0]) }
  for at, item in items {
    var inputs = List<Quantity<Int>>()
    if kind is :chained and at > 0 { inputs = [Quantity(item + 1, 1)] }
    steps.push(CountedStep { inputs, output: item, cost: 1 })
  }

  (steps, [0])
}

fn ways_that_need(needs: Needs, count: Size) -> List<CountedStep<Int>> {
  var steps = List<CountedStep<Int>>()
  for k in 1..=count {
    part = if needs is :own_part { k } else { 1 }
    if needs is :shared_part | :own_part and part == k {
      steps.push(CountedStep { inputs: [], output: part, cost: 1 << 40 })
    }

    var inputs = List<Quantity<Int>>()
    if needs is not :nothing { inputs = [Quantity(0, 1), Quantity(part, 1)] }
    steps.push(CountedStep { inputs, output: prize, cost: 1 })
  }

  steps
}

// A comparison should take about as long as one search of everything, plus the same number of
// entries in small comparisons that have no clutter.
fn check_growth(kind: Clutter, needs: Needs) {
  shape = "clutter that's {kind}, and ways that need {needs}"
  (steps, have) = with_clutter(kind, ways_that_need(needs, ways))
  few = ways_that_need(needs, 100)

  unmade = [Quantity(Int.max_value(), 1)]
  (is_searched, search_time) = timed(() => cheapest.plan(steps, have, unmade, :sum) is :blocked(_))
  (entries, entries_time) = timed(() => {
    var count = 0
    for _ in 0..ways / 100 { count += cheapest.compare(few, [0], prize, :sum).size }
    count
  })

  fair = search_time + entries_time
  (found, elapsed) = timed(() => cheapest.compare(steps, have, prize, :sum))
  judge(shape, is_searched and found.size == entries, elapsed, fair * 5 + 2s)
}

fn main() {
  for kind in Clutter.all {
    for needs in Needs.all { check_growth(kind, needs) }
  }

  check_bought()
  check_made_from_parts()
}
