import cheapest { Blockage, Measure, Step, cost_limit }
import ./helpers { listed, step }

fn blockage(steps: [Step<Text>], target: Text) -> Blockage<Text> {
  have: List<Text> = ["ore"]
  :blocked(found) = cheapest.find(steps, have, target, each(Measure.all)) else {
    panic("{target} was made")
  }

  found
}

test "a target that no step makes is its own dead end" {
  found = blockage([], "nail")
  expect found.steps.is_empty() and found.dead_ends == ["nail"]
}

test "blocked steps are traced back from the target, and the rest are left out" {
  steps = [
    step(["sand"], "glass"),
    step(["ore", "coal"], "steel"),
    step(["ore"], "bar"),
    step(["steel", "bar", "hide"], "sword"),
    step(["gold"], "bar"),
    step(["gold", "steel"], "sword"),
  ]

  found = blockage(steps, "sword")
  expect listed(found) == "3: steel hide, 5: gold steel, 1: coal"
  expect found.dead_ends == ["hide", "gold", "coal"]
}

test "the steps and dead ends that are nearest the target come first" {
  steps = [
    step(["log"], "coal"),
    step(["coal", "flux"], "steel"),
    step(["bark"], "dye"),
    step(["hide", "dye"], "grip"),
    step(["steel", "grip", "gem"], "sword"),
  ]

  found = blockage(steps, "sword")
  expect listed(found) == "4: steel grip gem, 1: coal flux, 3: hide dye, 0: log, 2: bark"
  expect found.dead_ends == ["gem", "flux", "hide", "log", "bark"]
}

test "a missing input that's named twice is reported once" {
  expect listed(blockage([step(["coal", "ore", "coal"], "steel")], "steel")) == "0: coal"
}

test "items that only come from each other are blocked, with no dead end" {
  found = blockage([step(["egg"], "hen"), step(["hen"], "egg"), step(["egg"], "egg")], "hen")
  expect listed(found) == "0: egg, 1: hen, 2: egg"
  expect found.dead_ends.is_empty()
}

test "an input that's too costly to count isn't missing" {
  steps = [
    Step<Text> { inputs: [], output: "gem", cost: cost_limit },
    step(["gem", "gem"], "jewel"),
    step(["jewel", "gold"], "crown"),
  ]

  expect listed(blockage(steps, "crown")) == "2: gold"
}

test "the empty text is an item like any other, and a capital letter makes a different item" {
  steps = [step([""], "bar"), step(["Bar"], "blade")]
  have: List<Text> = [""]
  expect cheapest.find(steps, have, "bar", :sum) is :made(bar)
    and bar.cost == 1
    and bar.lines.size == 2
  expect cheapest.find(steps, have, "blade", :sum) is :blocked(found)
    and listed(found) == "1: Bar"
    and found.dead_ends == ["Bar"]
}
