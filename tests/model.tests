// Compares the package with a model that tries every derivation, in exact arithmetic.
import cheapest { Blockage, Cost, Derivation, Line, Measure, Step, TooCostly, cost_limit }
import random

// With so few items, generated steps often share inputs and form loops.
type Item = Int where 0 <= it < 6

data Problem { steps: List<Step<Item>>, have: List<Item>, measure: Measure }

fn Problem.charge(self, step: Step<Item>, input_costs: [i128]) -> i128 {
  step.cost + match @measure {
    :sum => input_costs.sum()
    :max => input_costs.max() else 0
  }
}

// Tries every tree of steps in which no item is made from itself, or from one of `above`.
fn Problem.least_cost(self, item: Item, above: List<Item> = []) -> i128? {
  if @have.has(item) { return 0 }
  if above.has(item) { return none }
  var costs = List<i128>()
  for step in @steps {
    if step.output != item { continue }
    input_costs = step.inputs.filter_map(input => @least_cost(input, above + [item]))
    if input_costs.size == step.inputs.size { costs.push(@charge(step, input_costs)) }
  }

  costs.min()
}

// No step that's listed before the one that was taken makes the line's item as cheaply. A free step
// is let off if it waits for an input that costs as much as the item.
fn Problem.check_ties(self, line: Line<Item>, taken: Size) {
  for rival in @steps[..taken] {
    if rival.output != line.item { continue }
    input_costs = rival.inputs.filter_map(input => @least_cost(input))
    if input_costs.size < rival.inputs.size or @charge(rival, input_costs) > line.cost { continue }
    expect rival.cost == 0
    expect rival.inputs.any(input => not @have.has(input) and @least_cost(input) == i128(line.cost))
  }
}

fn Problem.check_derivation(self, target: Item, derivation: Derivation<Item>) {
  lines = derivation.lines
  expect lines.last()?.item == target and lines.last()?.cost == derivation.cost
  expect Set.of(lines.map(line => line.item)).size == lines.size
  expect lines.map(line => line.cost).is_sorted()
  for at, line in lines {
    expect line.item == target or lines.any(other => other.sources.has(at))
    if line.step is some(step) {
      expect not @have.has(line.item)
      sources = line.sources.map(source => lines[..at][source])
      expect @steps[step].output == line.item
      expect @steps[step].inputs == sources.map(source => source.item)
      expect line.cost == @charge(@steps[step], sources.map(source => i128(source.cost)))
      @check_ties(line, step)
    } else {
      expect @have.has(line.item) and line.cost == 0 and line.sources.is_empty()
    }
  }
}

// Returns the fewest steps that lie between the target and an item that's in its way.
fn Problem.distance(self, target: Item, item: Item) -> Int {
  var near: List<Item> = [target], distance = 0
  while not near.has(item) {
    inputs = @steps.filter(step => near.has(step.output)).flat_map(step => step.inputs)
    near = Set.of(near + inputs.filter(input => @least_cost(input) is none)).into_list()
    distance += 1
    expect distance < 6
  }

  distance
}

fn Problem.check_blockage(self, target: Item, blockage: Blockage<Item>) {
  var wanted: List<Item> = [target]
  for blocked in blockage.steps {
    step = @steps[blocked.step]
    var missing = List<Item>()
    for input in step.inputs {
      if @least_cost(input) is none { missing.push_unique(input) }
    }

    expect wanted.has(step.output)
    expect blocked.missing == missing and not missing.is_empty()
    for item in missing { wanted.push_unique(item) }
  }

  for at, step in @steps {
    expect blockage.steps.count(blocked => blocked.step == at) == Int(wanted.has(step.output))
  }

  expect blockage.dead_ends == wanted.filter(item => not @steps.any(step => step.output == item))
  expect blockage.steps.map(blocked => @distance(target, @steps[blocked.step].output)).is_sorted()
  expect blockage.dead_ends.map(item => @distance(target, item)).is_sorted()
}

fn Problem.check(self, target: Item) {
  least = @least_cost(target)
  outcome = cheapest.find(@steps, @have, target, @measure) catch TooCostly(_) {
    expect least is some(cost) and cost >= cost_limit
    return
  }

  match outcome {
    :made(derivation) => {
      expect least == i128(derivation.cost) and derivation.cost < cost_limit
      @check_derivation(target, derivation)
    }
    :blocked(blockage) => {
      expect least is none
      @check_blockage(target, blockage)
    }
  }
}

// Most steps have few inputs, so that chains of them fire, and small costs, so that they tie.
fn random_step(edit rng: random.Rng) -> Step<Item> {
  var inputs = List<Item>()
  for _ in 0..[0, 1, 1, 1, 2, 2, 2, 3][rng.below(8)] { inputs.push(rng.below(6)) }
  cost: Cost = if rng.below(12) == 0 { cost_limit / (1 + rng.below(3)) } else { rng.below(5) }
  Step { inputs, output: rng.below(6), cost }
}

fn random_problem(edit rng: random.Rng, measure: Measure) -> Problem {
  var problem = Problem { steps: [], have: [], measure }
  for _ in 0..rng.below(14) { problem.steps.push(random_step(edit rng)) }
  for _ in 0..rng.below(3) { problem.have.push(rng.below(6)) }
  problem
}

test "every answer agrees with the model, on random recipe books" {
  measure = each(Measure.all)
  var rng = random.new(1)
  for _ in 0..1_000 {
    problem = random_problem(edit rng, measure)
    for target in 0..6 { problem.check(target) }
  }
}

// Every step costs 0 or 1, so most items can be made in several ways at the same cost.
test "every answer agrees with the model, when ties are common" {
  measure = each(Measure.all)
  var rng = random.new(3)
  for _ in 0..500 {
    var problem = random_problem(edit rng, measure)
    for edit step in problem.steps { step.cost = rng.below(2) }
    for target in 0..6 { problem.check(target) }
  }
}

// Every step has an input, so blockages branch and run several steps deep.
test "every answer agrees with the model, when nothing can be bought" {
  var rng = random.new(4)
  for _ in 0..500 {
    var problem = random_problem(edit rng, :sum)
    problem.steps.retain(step => not step.inputs.is_empty())
    for target in 0..6 { problem.check(target) }
  }
}

// The model takes exponential time, so these lists are kept short.
type Inputs = List<Item> where it.size <= 4
type Recipes = List<(Inputs, Item, Cost)> where it.size <= 10

test "every answer agrees with the model" (recipes: Recipes, have: Inputs, measure: Measure) {
  steps = recipes.map(((inputs, output, cost)) => Step<Item> { inputs, output, cost })
  for target in 0..6 { Problem { steps, have, measure }.check(target) }
}

// A target that's too costly counts as cost_limit, and one that's blocked as more still.
fn Problem.rank(self, target: Item) -> i128 {
  match cheapest.find(@steps, @have, target, @measure) catch _ { return cost_limit } {
    :made(derivation) => derivation.cost
    :blocked(_) => i128(cost_limit) + 1
  }
}

test "adding a step anywhere in the list never raises a cost" {
  measure = each(Measure.all)
  var rng = random.new(2)
  for _ in 0..1_000 {
    before = random_problem(edit rng, measure)
    var after = copy before
    after.steps.insert(rng.below(before.steps.size + 1), random_step(edit rng))
    for target in 0..6 { expect after.rank(target) <= before.rank(target) }
  }
}
