import cheapest { CountedStep, Derivation, Line, Measure, Step, TooCostly, cost_limit }
import ./helpers { counted_step }
import ./smithy { ore, smithy }

fn derive(steps: [CountedStep<Text>], target: Text, measure: Measure) -> Derivation<Text> {
  :made(derivation) = cheapest.find_counted(steps, ore, target, measure) else panic("it's blocked")
  derivation
}

test "an input is charged as often as its amount says, and has one source" {
  expect derive(smithy(), "shield", :sum).lines.last()
    == Line<Text> { item: "shield", cost: 49, step: 3, sources: [2, 1] }
}

test "an input is charged once under the maximum" {
  expect derive(smithy(), "shield", :max).cost == 17
}

test "the amounts of an input that's listed twice add up, and it has two sources" {
  steps = smithy([(2, "bar"), (2, "bar")])
  expect derive(steps, "blade", :sum).lines
    == [Line<Text> { item: "blade", cost: 25, step: 4, sources: [] }]
  expect derive(steps[..4], "blade", :sum).lines.last()
    == Line<Text> { item: "blade", cost: 31, step: 2, sources: [2, 2] }
}

test "a missing input is reported once, whatever its amounts" {
  steps = [counted_step([(5_000, "gem"), (2, "ore"), (7, "gem")], "crown", 1)]
  expect cheapest.find_counted(steps, ore, "crown", each(Measure.all)) is :blocked(found)
    and found.steps.map(blocked => blocked.missing.join(" ")) == ["gem"]
}

test "an amount can make a target too costly, but not if its input is free" {
  most = Int.max_value()
  steps = [
    counted_step([], "coal", 1),
    counted_step([(most - 1, "coal"), (most, "ore"), (most, "ore")], "heap", 0),
    counted_step([(most, "coal")], "hill", 0),
    counted_step([(most, "heap")], "mountain", 0),
  ]

  expect derive(steps, "heap", :sum).cost == cost_limit - 1
  expect derive(steps, each("hill", "mountain"), :sum) fails TooCostly {}
  expect derive(steps, "mountain", :max).cost == 1
}

test "a plain step can be turned into a counted one" {
  expect Step<Text> { inputs: ["bar", "ore", "bar"], output: "blade", cost: 3 }.counted()
    == counted_step([(1, "bar"), (1, "ore"), (1, "bar")], "blade", 3)
}
