// Makes the small problems that the package and the model are compared on.
import cheapest { Cost, CountedStep, Measure, Quantity, cost_limit }
import random
import ./model { Item, Problem }

fn random_quantity(edit rng: random.Rng, has_amounts: Bool) -> Quantity<Item> {
  item: Item = rng.below(6)
  if not has_amounts { return Quantity(item, 1) }
  if rng.below(12) > 0 { return Quantity(item, 1 + rng.below(3)) }
  Quantity(item, [1 << 31, 1 << 32, 1 << 62, cost_limit - 1, cost_limit][rng.below(5)])
}

// Most steps have few inputs, so that chains of them fire, and small costs, so that they tie.
pub fn random_step(edit rng: random.Rng, has_amounts: Bool) -> CountedStep<Item> {
  var inputs = List<Quantity<Item>>()
  for _ in 0..[0, 1, 1, 1, 2, 2, 2, 3][rng.below(8)] {
    inputs.push(random_quantity(edit rng, has_amounts))
  }

  cost: Cost = if rng.below(12) == 0 { cost_limit / (1 + rng.below(3)) } else { rng.below(5) }
  CountedStep { inputs, output: rng.below(6), cost }
}

pub fn random_problem(edit rng: random.Rng, measure: Measure, has_amounts: Bool) -> Problem {
  var problem = Problem { steps: [], have: [], measure }
  for _ in 0..rng.below(14) { problem.steps.push(random_step(edit rng, has_amounts)) }
  for _ in 0..rng.below(3) { problem.have.push(rng.below(6)) }
  problem
}

pub fn random_order(edit rng: random.Rng) -> List<Quantity<Item>> {
  var order = List<Quantity<Item>>()
  for _ in 0..rng.below(5) { order.push(random_quantity(edit rng, true)) }
  order
}

// The model takes exponential time, so these lists are kept short.
pub type Inputs = List<Item> where it.size <= 4
pub type Recipes = List<(Inputs, Item, Cost)> where it.size <= 10
pub type Quantities = List<Quantity<Item>> where it.size <= 4
pub type CountedRecipes = List<(Quantities, Item, Cost)> where it.size <= 10
