// Checks `find` and `find_counted` against the model.
import cheapest { CountedStep, Derivation, Line, Measure, Outcome, Step, TooCostly, cost_limit }
import random
import ./generators { CountedRecipes, Inputs, Recipes, random_problem, random_step }
import ./model { Item, Problem }

// Asks about the same steps as plain ones, which name each input as often as its amount says.
fn Problem.find_spelled_out(self, target: Item) -> Outcome<Item>? {
  steps = @steps.map(step => Step<Item> {
    inputs: step.inputs.flat_map(input => List.filled(input.amount, input.item)),
    output: step.output,
    cost: step.cost,
  })

  cheapest.find(steps, @have, target, @measure) catch TooCostly(_) { return none }
}

// Repeats each source as often as its input's amount says.
fn Problem.spell_out(self, outcome: Outcome<Item>) -> Outcome<Item> {
  :made(derivation) = outcome else return outcome
  lines = derivation.lines.map(line => {
    step = line.step else return line
    var sources = List<Size>()
    for i, source in line.sources { sources.grow_by(@steps[step].inputs[i].amount, source) }
    Line { ..line, sources }
  })

  :made(Derivation { ..derivation, lines })
}

fn Problem.check_derivation(self, target: Item, derivation: Derivation<Item>) {
  lines = derivation.lines
  expect lines.last()?.item == target and lines.last()?.cost == derivation.cost
  @check_lines([target], lines)
}

fn Problem.check(self, target: Item) {
  if @steps.all(step => step.inputs.all(input => input.amount < 10)) {
    expect @find_spelled_out(target) == @find(target).map(outcome => @spell_out(outcome))
  }

  least = @least_cost(target)
  outcome = @find(target) else {
    expect least is some(cost) and cost >= cost_limit
    return
  }

  match outcome {
    :made(derivation) => {
      expect least == i128(derivation.cost) and derivation.cost < cost_limit
      @check_derivation(target, derivation)
    }
    :blocked(blockage) => {
      expect least is none
      @check_blockage([target], blockage)
    }
  }
}

test "every answer agrees with the model, on random recipe books" {
  measure = each(Measure.all)
  has_amounts = each(false, true)
  var rng = random.new(1)
  for _ in 0..1_000 {
    problem = random_problem(edit rng, measure, has_amounts)
    for target in 0..6 { problem.check(target) }
  }
}

// Every step costs 0 or 1, so most items can be made in several ways at the same cost.
test "every answer agrees with the model, when ties are common" {
  measure = each(Measure.all)
  has_amounts = each(false, true)
  var rng = random.new(3)
  for _ in 0..500 {
    var problem = random_problem(edit rng, measure, has_amounts)
    for edit step in problem.steps { step.cost = rng.below(2) }
    for target in 0..6 { problem.check(target) }
  }
}

// Every step has an input, so blockages branch and run several steps deep.
test "every answer agrees with the model, when nothing can be bought" {
  has_amounts = each(false, true)
  var rng = random.new(4)
  for _ in 0..500 {
    var problem = random_problem(edit rng, :sum, has_amounts)
    problem.steps.retain(step => not step.inputs.is_empty())
    for target in 0..6 { problem.check(target) }
  }
}

test "every answer agrees with the model" (recipes: Recipes, have: Inputs, measure: Measure) {
  steps = recipes.map(((inputs, output, cost)) => Step<Item> { inputs, output, cost }.counted())
  for target in 0..6 { Problem { steps, have, measure }.check(target) }
}

test "every answer agrees with the model, with amounts" (
  recipes: CountedRecipes,
  have: Inputs,
  measure: Measure,
) {
  steps = recipes.map(((inputs, output, cost)) => CountedStep<Item> { inputs, output, cost })
  for target in 0..6 { Problem { steps, have, measure }.check(target) }
}

// A target that's too costly counts as cost_limit, and one that's blocked as more still.
fn Problem.rank(self, target: Item) -> i128 {
  outcome = @find(target) else return cost_limit
  match outcome {
    :made(derivation) => derivation.cost
    :blocked(_) => i128(cost_limit) + 1
  }
}

test "adding a step anywhere in the list never raises a cost" {
  measure = each(Measure.all)
  has_amounts = each(false, true)
  var rng = random.new(2)
  for _ in 0..1_000 {
    before = random_problem(edit rng, measure, has_amounts)
    var after = copy before
    after.steps.insert(rng.below(before.steps.size + 1), random_step(edit rng, has_amounts))
    for target in 0..6 { expect after.rank(target) <= before.rank(target) }
  }
}
