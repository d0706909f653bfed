// The steps that the tests of amounts, orders and comparisons share.
import cheapest { Amount, Cost, CountedStep, Quantity }

pub fn quantities(pairs: [(Amount, Str)]) -> List<Quantity<Text>> {
  pairs.map(((amount, item)) => Quantity<Text> { item, amount })
}

pub fn step(inputs: [(Amount, Str)], output: Str, cost: Cost) -> CountedStep<Text> {
  CountedStep { inputs: quantities(inputs), output, cost }
}

pub const ore: List<Text> = ["ore"]

pub fn smithy(for_blade: [(Amount, Str)] = [(3, "bar")]) -> List<CountedStep<Text>> {
  [
    step([(2, "ore"), (1, "coal")], "bar", 5),
    step([], "coal", 2),
    step(for_blade, "blade", 3),
    step([(5, "bar"), (2, "coal")], "shield", 10),
    step([], "blade", 25),
  ]
}
