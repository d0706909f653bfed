import cheapest { Derivation, Line, Measure, Step, TooCostly, cost_limit }
import ./helpers { step }

fn derive(steps: [Step<Text>], target: Text, measure: Measure) -> Derivation<Text> {
  have: List<Text> = ["unused", "ore", "ore"]
  :made(derivation) = cheapest.find(steps, have, target, measure) else panic("{target} is blocked")
  derivation
}

fn steps_taken(derivation: Derivation<Text>) -> List<Size> {
  derivation.lines.filter_map(line => line.step)
}

test "a derivation has just the lines that the target needs" {
  steps = [
    step(["bar", "ore"], "nail", 2),
    step(["ore"], "dust", 1),
    step(["ore"], "bar", 3),
    step(["dust"], "bar", 4),
  ]

  expect derive(steps, "nail", :sum) == Derivation<Text> {
    cost: 5,
    lines: [
      Line { item: "ore", cost: 0, step: none, sources: [] },
      Line { item: "bar", cost: 3, step: 2, sources: [0] },
      Line { item: "nail", cost: 5, step: 0, sources: [1, 0] },
    ],
  }
}

test "a target that's in hand costs nothing, and takes no step" {
  derivation = derive([step([], "ore", 0)], "ore", each(Measure.all))
  expect derivation.cost == 0
  expect derivation.lines == [Line<Text> { item: "ore", cost: 0, step: none, sources: [] }]
}

test "an input that's in hand isn't made by a step, even a free one" {
  steps = [step([], "ore", 0), step(["ore"], "bar", 1)]
  expect steps_taken(derive(steps, "bar", each(Measure.all))) == [1]
}

test "a step with no inputs needs nothing in hand" {
  derivation = derive([step([], "bar", 7)], "bar", each(Measure.all))
  expect derivation.cost == 7 and derivation.lines.size == 1
}

test "an input that's named twice is charged twice when costs are added" {
  steps = [step(["ore"], "bar", 10), step(["bar", "bar"], "blade", 1)]
  expect derive(steps, "blade", :sum).cost == 21
  expect derive(steps, "blade", :max).cost == 11
}

test "an input that two steps share is charged to both, but listed once" {
  steps = [
    step(["ore"], "bar", 10),
    step(["bar"], "nut", 1),
    step(["bar"], "bolt", 1),
    step(["nut", "bolt"], "clamp", 1),
  ]

  expect derive(steps, "clamp", :sum).cost == 23
  expect steps_taken(derive(steps, "clamp", :sum)) == [0, 1, 2, 3]
}

test "the two measures can choose different steps" {
  steps = [
    step([], "nut", 4),
    step([], "bolt", 4),
    step(["nut", "bolt"], "clamp", 1),
    step(["ore"], "clamp", 7),
  ]

  expect steps_taken(derive(steps, "clamp", :sum)) == [3]
  expect steps_taken(derive(steps, "clamp", :max)) == [0, 1, 2]
}

test "a loop of free steps isn't used to make an item from itself" {
  steps = [
    step(["bar"], "bar", 0),
    step(["rod"], "bar", 0),
    step(["bar"], "rod", 0),
    step(["ore"], "bar", 5),
  ]

  expect steps_taken(derive(steps, "rod", each(Measure.all))) == [3, 2]
}

test "of two steps that tie, the one that's listed first wins" {
  steps = [step(["bar"], "nail", 1), step(["ore"], "nail", 3), step(["ore"], "bar", 2)]
  expect steps_taken(derive(steps, "nail", each(Measure.all))) == [2, 0]
}

test "a tie goes to the first step, however far down the list it is" {
  first = each(7, 255, 1_000)
  dearer = List.filled(first, step(["ore"], "nail", 4))
  tied = List.filled(300, step(["ore"], "nail", 3))
  expect steps_taken(derive(dearer + tied, "nail", each(Measure.all))) == [first]
}

test "a free step wins a tie if its inputs are cheaper than its output, or in hand" {
  from_parts = [step(["nut", "nut"], "clamp", 0), step([], "clamp", 4), step([], "nut", 2)]
  expect steps_taken(derive(from_parts, "clamp", :sum)) == [2, 0]

  from_ore = [step(["ore"], "dust", 0), step([], "dust", 0)]
  expect steps_taken(derive(from_ore, "dust", each(Measure.all))) == [0]
}

test "a free step loses a tie if its input is only settled after its output" {
  steps = [step(["rod"], "bar", 0), step([], "bar", 5), step([], "rod", 5)]
  expect steps_taken(derive(steps, "bar", each(Measure.all))) == [1]
}

// Each level needs two of the one below, so level n costs 2^n when costs are added.
fn doubling(levels: Int) -> List<Step<Text>> {
  var steps: List<Step<Text>> = [step([], "0", 1)]
  for n in 0..levels { steps.push(step(["{n}", "{n}"], "{n + 1}", 0)) }
  steps
}

test "a cost that's too large to count fails, and isn't mistaken for a blocked target" {
  expect derive(doubling(200), "62", :sum).cost == 1 << 62
  expect derive(doubling(200), each("63", "200"), :sum) fails TooCostly {}
  expect derive(doubling(200), "200", :max).cost == 1
}

expect "{TooCostly {}}"
  == "the cheapest way to make what was asked for costs 9223372036854775807 or more"

test "a cost just under the limit is exact" {
  steps = [step([], "gem", cost_limit - 2), step(["gem"], "ring", 1), step(["gem"], "crown", 2)]
  measure = each(Measure.all)
  expect derive(steps, "ring", measure).cost == cost_limit - 1
  expect derive(steps, "crown", measure) fails TooCostly {}
}

test "a way that's too costly doesn't hide a cheaper one" {
  steps = doubling(62) + [step(["62", "62", "62"], "gem", cost_limit), step(["62"], "gem", 5)]
  expect derive(steps, "gem", :sum).cost == (1 << 62) + 5
}
