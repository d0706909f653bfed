// Checks `compare` against the model.
import cheapest { CountedStep, Measure, Way, cost_limit }
import random
import ./generators { CountedRecipes, Inputs, random_problem, random_step }
import ./model { Item, Problem, items }

fn Problem.compare(self, target: Item) -> List<Way<Item>> {
  cheapest.compare(@steps, @have, target, @measure)
}

fn Problem.check_way(self, target: Item, way: Way<Item>) {
  step = @steps[way.step]
  input_costs = items(step.inputs).filter_map(input => @least_cost(input, [target]))
  if input_costs.size < step.inputs.size {
    expect way.outcome is :unusable
    return
  }

  least = @charge(step, input_costs)
  if least >= cost_limit {
    expect way.outcome is :too_costly
    return
  }

  :made(derivation) = way.outcome else panic("it should have a derivation")
  expect derivation.cost == least
  expect derivation.lines.last() is some(last) and last.step == way.step and last.cost == least
  @check_lines([target], derivation.lines, compared: [target])
}

fn Problem.check_comparison(self, target: Item) {
  ways = @compare(target)
  for at, step in @steps {
    expect ways.count(way => way.step == at) == Int(step.output == target)
  }

  for way in ways { @check_way(target, way) }
  expect ways
    .map(way => if way.outcome is :made(made) {
      (0, made.cost, way.step)
    } else {
      (1, 0, way.step)
    })
    .is_sorted()

  // The winner is among the entries, and the first one costs the same.
  if not @have.has(target) and @find(target) is some(:made(best)) {
    expect ways[0].outcome is :made(first) and first.cost == best.cost
    expect ways.any(way => way.outcome == :made(best))
  }
}

test "every comparison agrees with the model, on random recipe books" {
  measure = each(Measure.all)
  has_free_steps = each(false, true)
  var rng = random.new(7)
  for _ in 0..1_000 {
    var problem = random_problem(edit rng, measure, true)
    if has_free_steps {
      for edit step in problem.steps { step.cost = rng.below(2) }
    }

    for target in 0..6 { problem.check_comparison(target) }
  }
}

test "every comparison agrees with the model" (
  recipes: CountedRecipes,
  have: Inputs,
  measure: Measure,
) {
  steps = recipes.map(((inputs, output, cost)) => CountedStep<Item> { inputs, output, cost })
  for target in 0..6 { Problem { steps, have, measure }.check_comparison(target) }
}

fn Problem.rank_step(self, step: Size) -> i128 {
  ways = @compare(@steps[step].output)
  way = ways.first_where(other => other.step == step) else panic("it has no entry")
  match way.outcome {
    :made(derivation) => derivation.cost
    :too_costly => cost_limit
    :unusable => i128(cost_limit) + 1
  }
}

test "adding a step anywhere in the list never raises another step's cost" {
  measure = each(Measure.all)
  var rng = random.new(8)
  for _ in 0..1_000 {
    before = random_problem(edit rng, measure, true)
    var after = copy before
    added = rng.below(before.steps.size + 1)
    after.steps.insert(added, random_step(edit rng, true))
    for step in 0..before.steps.size {
      expect after.rank_step(if step < added { step } else { step + 1 }) <= before.rank_step(step)
    }
  }
}
