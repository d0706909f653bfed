import cheapest { CountedStep, Derivation, Line, Measure, Way, cost_limit }
import ./helpers { counted_step }
import ./smithy { ore }

fn workshop() -> List<CountedStep<Text>> {
  [
    counted_step([(2, "ore"), (1, "coal")], "bar", 5),
    counted_step([], "coal", 2),
    counted_step([(3, "bar")], "blade", 3),
    counted_step([], "blade", 15),
    counted_step([(1, "meteorite")], "blade", 1),
    counted_step([(1, "bar"), (4, "coal")], "blade", 9),
  ]
}

const ore_and_blade: List<Text> = ["ore", "blade"]

fn blades(steps: [CountedStep<Text>], have: [Text], measure: Measure) -> List<Way<Text>> {
  cheapest.compare(steps, have, "blade", measure)
}

fn ranking(ways: [Way<Text>]) -> Text {
  ways
    .map(way => match way.outcome {
      :made(derivation) => "{way.step} at {derivation.cost}"
      :too_costly => "{way.step} too costly"
      :unusable => "{way.step} unusable"
    })
    .join(", ")
}

fn lines(way: Way<Text>) -> List<Line<Text>> {
  :made(derivation) = way.outcome else panic("it has no derivation")
  derivation.lines
}

test "each step that makes the target has an entry, with its cheapest derivation" {
  ways = blades(workshop(), ore, :sum)
  expect ranking(ways) == "3 at 15, 2 at 24, 5 at 24, 4 unusable"
  expect lines(ways[0]) == [Line<Text> { item: "blade", cost: 15, step: 3, sources: [] }]

  bar: List<Line<Text>> = [
    Line { item: "ore", cost: 0, step: none, sources: [] },
    Line { item: "coal", cost: 2, step: 1, sources: [] },
    Line { item: "bar", cost: 7, step: 0, sources: [0, 1] },
  ]

  expect lines(ways[1]) == bar + [Line<Text> { item: "blade", cost: 24, step: 2, sources: [2] }]
  expect lines(ways[2]) == bar + [Line<Text> { item: "blade", cost: 24, step: 5, sources: [2, 1] }]
}

test "the maximum can put the steps in another order" {
  expect ranking(blades(workshop(), ore, :max)) == "2 at 10, 3 at 15, 5 at 16, 4 unusable"
}

test "the steps that lack an input come last, in the list's order" {
  expect ranking(blades(workshop(), [], :sum)) == "3 at 15, 2 unusable, 4 unusable, 5 unusable"
}

test "a target that's in hand is compared all the same, but find_counted doesn't make it" {
  expect blades(workshop(), ore_and_blade, :sum) == blades(workshop(), ore, :sum)
  expect cheapest.find_counted(workshop(), ore_and_blade, "blade", :sum) == :made(Derivation<Text> {
    cost: 0,
    lines: [Line { item: "blade", cost: 0, step: none, sources: [] }],
  })
}

test "a target that no step makes has no entries" {
  expect cheapest.compare(workshop(), ore, each("crown", "ore"), :sum).is_empty()
}

test "a step is too costly just when its cost reaches the limit" {
  steps = workshop() + [counted_step([(1 << 62, "coal")], "blade", 0)]
  expect ranking(blades(steps, ore, :sum)) == "3 at 15, 2 at 24, 5 at 24, 4 unusable, 6 too costly"
  expect ranking(blades(steps, ore, :max)) == "6 at 2, 2 at 10, 3 at 15, 5 at 16, 4 unusable"

  just_under = workshop() + [counted_step([((1 << 62) - 1, "coal")], "blade", 0)]
  expect ranking(blades(just_under, ore, :sum))
    == "3 at 15, 2 at 24, 5 at 24, 6 at {cost_limit - 1}, 4 unusable"
}

test "both kinds of mark share the list's order, and a missing input outweighs a costly one" {
  steps = [
    counted_step([], "blade", cost_limit),
    counted_step([(1, "gem"), (1, "meteorite")], "blade", 0),
    counted_step([(1, "gem")], "blade", 0),
    counted_step([], "gem", cost_limit),
    counted_step([], "blade", 1),
  ]

  expect ranking(blades(steps, ore, each(Measure.all)))
    == "4 at 1, 0 too costly, 1 unusable, 2 too costly"
}

test "a step that needs the target is unusable, even if the target is in hand" {
  steps = [
    counted_step([(1, "blade")], "blade", 0),
    counted_step([(1, "scrap")], "blade", 0),
    counted_step([(1, "blade")], "scrap", 0),
    counted_step([], "blade", 15),
  ]

  measure = each(Measure.all)
  expect ranking(blades(steps, each(ore, ore_and_blade), measure))
    == "3 at 15, 0 unusable, 1 unusable"
  expect ranking(blades(steps, ["scrap"], measure)) == "1 at 0, 3 at 15, 0 unusable"
}

test "an input that's cheapest to make from the target is made in a dearer way" {
  steps = [
    counted_step([], "blade", 1),
    counted_step([(1, "blade")], "bar", 1),
    counted_step([(1, "ore")], "bar", 50),
    counted_step([(1, "bar")], "blade", 3),
  ]

  ways = blades(steps, each(ore, ore_and_blade), each(Measure.all))
  expect ranking(ways) == "0 at 1, 3 at 53"
  expect lines(ways[1]).map(line => line.item) == ["ore", "bar", "blade"]
}

test "a tie goes to the step that's listed first, even a free one that find_counted passes over" {
  steps = [
    counted_step([(1, "bar")], "blade", 0),
    counted_step([], "blade", 5),
    counted_step([], "bar", 5),
  ]
  expect ranking(blades(steps, ore, :sum)) == "0 at 5, 1 at 5"
  expect cheapest.find_counted(steps, ore, "blade", :sum) is :made(derivation)
    and derivation.lines.last()?.step == 1
}

test "unrelated items change no entry, wherever their lines fall" (before: u8, between: u8) {
  have = List.filled_by(before, n => "rock {n}") + ore
  steps = workshop() + List.filled_by(between, n => counted_step([], "pebble {n}", n % 10))
  measure = each(Measure.all)
  expect blades(steps, have, measure) == blades(workshop(), ore, measure)
}

test "a target in hand can't be used, directly or by way of another item" {
  steps = [
    counted_step([(1, "blade")], "blade", 1),
    counted_step([(1, "blade")], "bar", 1),
    counted_step([(1, "bar")], "blade", 3),
  ]

  expect ranking(blades(steps, ["blade"], :sum)) == "0 unusable, 2 unusable"
}

test "a step that lists an input twice is charged for both amounts, from one line" {
  steps = [counted_step([], "bar", 7), counted_step([(2, "bar"), (3, "bar")], "blade", 3)]
  expect ranking(blades(steps, [], :sum)) == "1 at 38"
  expect ranking(blades(steps, [], :max)) == "1 at 10"
  expect lines(blades(steps, [], each(Measure.all))[0]).map(line => line.sources) == [[], [0, 0]]
}

test "a step just under the limit comes first, but steps that are over it keep the list's order" {
  steps = [
    counted_step([], "gem", cost_limit - 2),
    counted_step([(5, "gem")], "crown", 2),
    counted_step([(5, "gem")], "crown", 1),
  ]

  expect ranking(cheapest.compare(steps, [], "crown", :max))
    == "2 at 9223372036854775806, 1 too costly"
  expect ranking(cheapest.compare(steps, [], "crown", :sum)) == "1 too costly, 2 too costly"
}
