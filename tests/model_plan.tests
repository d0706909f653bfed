// Checks `plan` against the model.
import cheapest { CountedStep, Line, Measure, OrderOutcome, Plan, Quantity, TooCostly, cost_limit }
import random
import ./generators {
  CountedRecipes, Inputs, Quantities, random_order, random_problem, random_step,
}
import ./model { Item, Problem, capped, items }

// Returns none if the order is too costly.
fn Problem.plan(self, order: [Quantity<Item>]) -> OrderOutcome<Item>? {
  cheapest.plan(@steps, @have, order, @measure) catch TooCostly(_) { return none }
}

// Counts the item in the tree of steps under one of the line's item.
fn Problem.count_under(self, plan: Plan<Item>, at: Size, item: Item) -> i128 {
  line = plan.lines[at]
  if line.item == item { return 1 }
  step = line.step else return 0
  var count: i128 = 0
  for i, input in @steps[step].inputs {
    count += capped(input.amount * @count_under(plan, line.sources[i], item))
  }

  capped(count)
}

fn Problem.check_amounts(self, order: [Quantity<Item>], plan: Plan<Item>) {
  for line in plan.lines {
    var count: i128 = 0
    for entry in order {
      root = plan.lines.find_where(other => other.item == entry.item) else panic("it has no line")
      count += capped(entry.amount * @count_under(plan, root, line.item))
    }

    expect match line.amount {
      :exactly(n) => n == count and count < Int.max_value()
      :too_many => count >= Int.max_value()
    }
  }
}

// Follows the plan from top to bottom, unless it has too many of something to count.
fn Problem.carry_out(self, order: [Quantity<Item>], plan: Plan<Item>) {
  var stock = List<i128>.filled(6, 0), spent: i128 = 0
  for line in plan.lines {
    :exactly(runs) = line.amount else return
    if line.step is some(step) {
      spent += i128(runs) * @steps[step].cost
      for input in @steps[step].inputs { stock[input.item] -= i128(runs) * input.amount }
      expect stock.all(left => left >= 0)
    }

    stock[line.item] += runs
  }

  for entry in order { stock[entry.item] -= entry.amount }
  expect stock.all(left => left == 0)
  expect @measure is :max or spent == plan.cost
}

fn Problem.check_order(self, order: [Quantity<Item>]) {
  var impossible = List<Item>()
  for entry in order {
    if @least_cost(entry.item) is none { impossible.push_unique(entry.item) }
  }

  if not impossible.is_empty() {
    some(:blocked(found)) = @plan(order) else panic("it should be blocked")
    expect found.items == impossible
    @check_blockage(impossible, found.blockage)
    return
  }

  whole = CountedStep<Item> { inputs: order, output: 0, cost: 0 }
  least = @charge(whole, items(order).filter_map(item => @least_cost(item)))
  if least >= cost_limit {
    expect @plan(order) is none
    return
  }

  some(:planned(plan)) = @plan(order) else panic("it should be planned")
  expect plan.cost == least
  @check_lines(
    items(order),
    plan.lines.map(line => Line {
      item: line.item,
      cost: line.cost,
      step: line.step,
      sources: line.sources,
    }),
  )
  @check_amounts(order, plan)
  @carry_out(order, plan)
  for line in plan.lines {
    some(:made(alone)) = @find(line.item) else panic("it should be made alone")
    expect alone.cost == line.cost and alone.lines.last()?.step == line.step
  }
}

// With free steps, ties are common, and amounts outgrow the total.
test "every plan agrees with the model, on random recipe books" {
  measure = each(Measure.all)
  has_free_steps = each(false, true)
  var rng = random.new(5)
  for _ in 0..1_000 {
    var problem = random_problem(edit rng, measure, true)
    if has_free_steps {
      for edit step in problem.steps { step.cost = rng.below(2) }
    }

    for _ in 0..4 { problem.check_order(random_order(edit rng)) }
  }
}

test "every plan agrees with the model" (
  recipes: CountedRecipes,
  have: Inputs,
  order: Quantities,
  measure: Measure,
) {
  steps = recipes.map(((inputs, output, cost)) => CountedStep<Item> { inputs, output, cost })
  Problem { steps, have, measure }.check_order(order)
}

fn Problem.rank_order(self, order: [Quantity<Item>]) -> i128 {
  outcome = @plan(order) else return cost_limit
  match outcome {
    :planned(plan) => plan.cost
    :blocked(_) => i128(cost_limit) + 1
  }
}

test "adding a step anywhere in the list never raises an order's total" {
  measure = each(Measure.all)
  var rng = random.new(6)
  for _ in 0..1_000 {
    before = random_problem(edit rng, measure, true)
    var after = copy before
    after.steps.insert(rng.below(before.steps.size + 1), random_step(edit rng, true))
    order = random_order(edit rng)
    expect after.rank_order(order) <= before.rank_order(order)
  }
}
