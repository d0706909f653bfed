// The steps that the tests of amounts, orders and comparisons share.
import cheapest { Amount, CountedStep }
import ./helpers { counted_step }

pub const ore: List<Text> = ["ore"]

pub fn smithy(for_blade: [(Amount, Str)] = [(3, "bar")]) -> List<CountedStep<Text>> {
  [
    counted_step([(2, "ore"), (1, "coal")], "bar", 5),
    counted_step([], "coal", 2),
    counted_step(for_blade, "blade", 3),
    counted_step([(5, "bar"), (2, "coal")], "shield", 10),
    counted_step([], "blade", 25),
  ]
}
