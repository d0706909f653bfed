import ../tests/helpers { step }

fn settled(steps: [Step<Text>], targets: [Text], measure: Measure) -> Text {
  have: List<Text> = ["a"]
  run(CountedProblem { steps, have, measure, amounts: [] }, targets).lines
    .map(line => "{line.item}={line.cost}")
    .join(" ")
}

fn diamond() -> List<Step<Text>> {
  [step(["b", "c"], "d", 1), step(["a"], "c", 5), step(["a"], "b", 2), step(["d"], "e", 1)]
}

test "items are settled from cheapest to dearest" {
  expect settled(diamond(), ["e"], :sum) == "a=0 b=2 c=5 d=8 e=9"
  expect settled(diamond(), ["e"], :max) == "a=0 b=2 c=5 d=6 e=7"
}

test "the search stops at its target" { expect settled(diamond(), ["b"], :sum) == "a=0 b=2" }

test "the search stops at its dearest target, wherever that's listed" {
  expect settled(diamond(), ["c", "b", "a"], :sum) == "a=0 b=2 c=5"
  expect settled(diamond(), ["b", "c", "b"], :sum) == "a=0 b=2 c=5"
  expect settled(diamond(), [], :sum) == "a=0"
}

test "a step doesn't fire while any input is unsettled" {
  steps = [step(["a", "b", "x"], "c", 1), step(["a"], "b", 1)]
  expect settled(steps, ["c"], each(Measure.all)) == "a=0 b=1"
}

test "a later offer wins if it's cheaper" {
  steps = [step(["a"], "c", 9), step(["a"], "b", 1), step(["b"], "c", 1)]
  expect settled(steps, ["nothing"], each(Measure.all)) == "a=0 b=1 c=2"
}
