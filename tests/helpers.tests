// Short ways to write steps and to read answers, for the tests whose items are Text.
import cheapest { Amount, Blockage, Cost, CountedStep, Quantity, Step }

pub fn step(take inputs: List<Text>, output: Str, cost: Cost = 1) -> Step<Text> {
  Step { inputs, output, cost }
}

pub fn quantities(pairs: [(Amount, Str)]) -> List<Quantity<Text>> {
  pairs.map(((amount, item)) => Quantity<Text> { item, amount })
}

pub fn counted_step(inputs: [(Amount, Str)], output: Str, cost: Cost) -> CountedStep<Text> {
  CountedStep { inputs: quantities(inputs), output, cost }
}

// Shows each blocked step's position and what it lacks, as in "3: steel hide, 1: coal".
pub fn listed(blockage: Blockage<Text>) -> Text {
  blockage.steps.map(blocked => "{blocked.step}: {blocked.missing.join(" ")}").join(", ")
}
