// Checks that a comparison isn't slowed by the items that its entries don't use.
import cheapest { CountedStep, Derivation, Line, Quantity, Way }

const ways = 100_000
const clutter = 1_000_000

// The parts are numbered from 0, and the unrelated items are below the prize.
const prize = -1

data WrongAnswer { shape: Text }
data TooSlow { shape: Text }

fn unrelated() -> List<Int> { List.filled_by(clutter, n => prize - 1 - n) }

// Each takes well under a second. The limit leaves room for a slow or busy machine.
fn check(shape: Str, steps: [CountedStep<Int>], expected: [Way<Int>]) {
  have = unrelated()
  start = Clock.monotonic()
  found = cheapest.compare(steps, have, prize, :sum)
  elapsed = Clock.monotonic() - start
  Console.print("{shape}: {elapsed}")
  if found != expected { fail WrongAnswer { shape } }
  if elapsed > 10s { fail TooSlow { shape } }
}

fn check_bought() {
  steps = List.filled_by(ways, k => CountedStep<Int> { inputs: [], output: prize, cost: ways - k })
  expected = List.filled_by(ways, n => {
    line = Line<Int> { item: prize, cost: n + 1, step: ways - 1 - n, sources: [] }
    Way<Int> { step: ways - 1 - n, outcome: :made(Derivation { cost: n + 1, lines: [line] }) }
  })

  check("a prize that's bought", steps, expected)
}

fn check_made_from_parts() {
  var steps = List<CountedStep<Int>>(), expected = List<Way<Int>>()
  for k in 0..ways {
    steps.push(CountedStep { inputs: [], output: k, cost: k })
    steps.push(CountedStep { inputs: [Quantity(k, 1)], output: prize, cost: 1 })
    lines: List<Line<Int>> = [
      Line { item: k, cost: k, step: 2 * k, sources: [] },
      Line { item: prize, cost: k + 1, step: 2 * k + 1, sources: [0] },
    ]

    expected.push(Way { step: 2 * k + 1, outcome: :made(Derivation { cost: k + 1, lines }) })
  }

  check("a prize that's made from a part", steps, expected)
}

fn main() {
  check_bought()
  check_made_from_parts()
}
