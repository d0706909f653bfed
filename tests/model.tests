// Compares the package with a model that tries every derivation, in arithmetic that's exact until
// far past the limit.
import cheapest {
  Amount, Blockage, Cost, CountedStep, Derivation, Line, Measure, OrderOutcome, Outcome, Plan,
  Quantity, Step, TooCostly, Way, cost_limit,
}
import random

// With so few items, generated steps often share inputs and form loops.
type Item = Int where 0 <= it < 6

data Problem { steps: List<CountedStep<Item>>, have: List<Item>, measure: Measure }

// Amounts multiply at each step, which would overflow even an i128. This is twice the limit.
fn capped(n: i128) -> i128 { min(n, 2 * i128(cost_limit)) }

fn items(quantities: [Quantity<Item>]) -> List<Item> { quantities.map(quantity => quantity.item) }

fn Problem.charge(self, step: CountedStep<Item>, input_costs: [i128]) -> i128 {
  var sum: i128 = 0
  for i, input in step.inputs { sum += capped(input.amount * input_costs[i]) }
  capped(
    step.cost + match @measure {
      :sum => sum
      :max => input_costs.max() else 0
    }
  )
}

// Tries every tree of steps in which no item is made from itself, or from one of `above`.
fn Problem.least_cost(self, item: Item, above: List<Item> = []) -> i128? {
  if above.has(item) { return none }
  if @have.has(item) { return 0 }
  var costs = List<i128>()
  for step in @steps {
    if step.output != item { continue }
    input_costs = items(step.inputs).filter_map(input => @least_cost(input, above + [item]))
    if input_costs.size == step.inputs.size { costs.push(@charge(step, input_costs)) }
  }

  costs.min()
}

// No step that's listed before the one that was taken makes the line's item as cheaply. A free step
// is let off if it waits for an input that costs as much as the item.
fn Problem.check_ties(self, line: Line<Item>, taken: Size, above: List<Item>) {
  for rival in @steps[..taken] {
    if rival.output != line.item { continue }
    input_costs = items(rival.inputs).filter_map(input => @least_cost(input, above))
    if input_costs.size < rival.inputs.size or @charge(rival, input_costs) > line.cost { continue }
    expect rival.cost == 0
    expect items(rival.inputs)
      .any(input => not @have.has(input) and @least_cost(input, above) == i128(line.cost))
  }
}

fn Problem.check_derivation(self, target: Item, derivation: Derivation<Item>) {
  lines = derivation.lines
  expect lines.last()?.item == target and lines.last()?.cost == derivation.cost
  @check_lines([target], lines)
}

// An item in `compared` is made by a given step, even if it's in hand or another step is better.
fn Problem.check_lines(self, targets: [Item], lines: [Line<Item>], compared: List<Item> = []) {
  expect targets.all(target => lines.any(line => line.item == target))
  expect Set.of(lines.map(line => line.item)).size == lines.size
  expect lines.map(line => line.cost).is_sorted()
  for at, line in lines {
    expect targets.has(line.item) or lines.any(other => other.sources.has(at))
    if line.step is some(step) {
      sources = line.sources.map(source => lines[..at][source])
      expect @steps[step].output == line.item
      expect items(@steps[step].inputs) == sources.map(source => source.item)
      expect line.cost == @charge(@steps[step], sources.map(source => i128(source.cost)))
      if compared.has(line.item) { continue }
      expect not @have.has(line.item)
      expect @least_cost(line.item, compared) == i128(line.cost)
      @check_ties(line, step, compared)
    } else {
      expect @have.has(line.item) and line.cost == 0 and line.sources.is_empty()
    }
  }
}

// Returns the fewest steps that lie between any target and an item that's in its way.
fn Problem.distance(self, targets: [Item], item: Item) -> Int {
  var near: List<Item> = copy targets, distance = 0
  while not near.has(item) {
    inputs = @steps.filter(step => near.has(step.output)).flat_map(step => items(step.inputs))
    near = Set.of(near + inputs.filter(input => @least_cost(input) is none)).into_list()
    distance += 1
    expect distance < 6
  }

  distance
}

fn Problem.check_blockage(self, targets: [Item], blockage: Blockage<Item>) {
  var wanted: List<Item> = copy targets
  for blocked in blockage.steps {
    step = @steps[blocked.step]
    var missing = List<Item>()
    for input in items(step.inputs) {
      if @least_cost(input) is none { missing.push_unique(input) }
    }

    expect wanted.has(step.output)
    expect blocked.missing == missing and not missing.is_empty()
    for item in missing { wanted.push_unique(item) }
  }

  for at, step in @steps {
    expect blockage.steps.count(blocked => blocked.step == at) == Int(wanted.has(step.output))
  }

  expect blockage.dead_ends == wanted.filter(item => not @steps.any(step => step.output == item))
  expect blockage.steps.map(blocked => @distance(targets, @steps[blocked.step].output)).is_sorted()
  expect blockage.dead_ends.map(item => @distance(targets, item)).is_sorted()
}

// Returns none if the target is too costly.
fn Problem.find(self, target: Item) -> Outcome<Item>? {
  cheapest.find_counted(@steps, @have, target, @measure) catch TooCostly(_) { return none }
}

// Asks about the same steps as plain ones, which name each input as often as its amount says.
fn Problem.find_spelled_out(self, target: Item) -> Outcome<Item>? {
  steps = @steps.map(step => Step<Item> {
    inputs: step.inputs.flat_map(input => List.filled(input.amount, input.item)),
    output: step.output,
    cost: step.cost,
  })

  cheapest.find(steps, @have, target, @measure) catch TooCostly(_) { return none }
}

// Repeats each source as often as its input's amount says.
fn Problem.spell_out(self, outcome: Outcome<Item>) -> Outcome<Item> {
  :made(derivation) = outcome else return outcome
  lines = derivation.lines.map(line => {
    step = line.step else return line
    var sources = List<Size>()
    for i, source in line.sources { sources.grow_by(@steps[step].inputs[i].amount, source) }
    Line { ..line, sources }
  })

  :made(Derivation { ..derivation, lines })
}

fn Problem.check(self, target: Item) {
  if @steps.all(step => step.inputs.all(input => input.amount < 10)) {
    expect @find_spelled_out(target) == @find(target).map(outcome => @spell_out(outcome))
  }

  least = @least_cost(target)
  outcome = @find(target) else {
    expect least is some(cost) and cost >= cost_limit
    return
  }

  match outcome {
    :made(derivation) => {
      expect least == i128(derivation.cost) and derivation.cost < cost_limit
      @check_derivation(target, derivation)
    }
    :blocked(blockage) => {
      expect least is none
      @check_blockage([target], blockage)
    }
  }
}

fn random_quantity(edit rng: random.Rng, has_amounts: Bool) -> Quantity<Item> {
  item: Item = rng.below(6)
  if not has_amounts { return Quantity(item, 1) }
  if rng.below(12) > 0 { return Quantity(item, 1 + rng.below(3)) }
  Quantity(item, [1 << 31, 1 << 32, 1 << 62, cost_limit - 1, cost_limit][rng.below(5)])
}

// Most steps have few inputs, so that chains of them fire, and small costs, so that they tie.
fn random_step(edit rng: random.Rng, has_amounts: Bool) -> CountedStep<Item> {
  var inputs = List<Quantity<Item>>()
  for _ in 0..[0, 1, 1, 1, 2, 2, 2, 3][rng.below(8)] {
    inputs.push(random_quantity(edit rng, has_amounts))
  }

  cost: Cost = if rng.below(12) == 0 { cost_limit / (1 + rng.below(3)) } else { rng.below(5) }
  CountedStep { inputs, output: rng.below(6), cost }
}

fn random_problem(edit rng: random.Rng, measure: Measure, has_amounts: Bool) -> Problem {
  var problem = Problem { steps: [], have: [], measure }
  for _ in 0..rng.below(14) { problem.steps.push(random_step(edit rng, has_amounts)) }
  for _ in 0..rng.below(3) { problem.have.push(rng.below(6)) }
  problem
}

test "every answer agrees with the model, on random recipe books" {
  measure = each(Measure.all)
  has_amounts = each(false, true)
  var rng = random.new(1)
  for _ in 0..1_000 {
    problem = random_problem(edit rng, measure, has_amounts)
    for target in 0..6 { problem.check(target) }
  }
}

// Every step costs 0 or 1, so most items can be made in several ways at the same cost.
test "every answer agrees with the model, when ties are common" {
  measure = each(Measure.all)
  has_amounts = each(false, true)
  var rng = random.new(3)
  for _ in 0..500 {
    var problem = random_problem(edit rng, measure, has_amounts)
    for edit step in problem.steps { step.cost = rng.below(2) }
    for target in 0..6 { problem.check(target) }
  }
}

// Every step has an input, so blockages branch and run several steps deep.
test "every answer agrees with the model, when nothing can be bought" {
  has_amounts = each(false, true)
  var rng = random.new(4)
  for _ in 0..500 {
    var problem = random_problem(edit rng, :sum, has_amounts)
    problem.steps.retain(step => not step.inputs.is_empty())
    for target in 0..6 { problem.check(target) }
  }
}

// The model takes exponential time, so these lists are kept short.
type Inputs = List<Item> where it.size <= 4
type Recipes = List<(Inputs, Item, Cost)> where it.size <= 10

test "every answer agrees with the model" (recipes: Recipes, have: Inputs, measure: Measure) {
  steps = recipes.map(((inputs, output, cost)) => Step<Item> { inputs, output, cost }.counted())
  for target in 0..6 { Problem { steps, have, measure }.check(target) }
}

type Quantities = List<Quantity<Item>> where it.size <= 4
type CountedRecipes = List<(Quantities, Item, Cost)> where it.size <= 10

test "every answer agrees with the model, with amounts" (
  recipes: CountedRecipes,
  have: Inputs,
  measure: Measure,
) {
  steps = recipes.map(((inputs, output, cost)) => CountedStep<Item> { inputs, output, cost })
  for target in 0..6 { Problem { steps, have, measure }.check(target) }
}

// A target that's too costly counts as cost_limit, and one that's blocked as more still.
fn Problem.rank(self, target: Item) -> i128 {
  outcome = @find(target) else return cost_limit
  match outcome {
    :made(derivation) => derivation.cost
    :blocked(_) => i128(cost_limit) + 1
  }
}

test "adding a step anywhere in the list never raises a cost" {
  measure = each(Measure.all)
  has_amounts = each(false, true)
  var rng = random.new(2)
  for _ in 0..1_000 {
    before = random_problem(edit rng, measure, has_amounts)
    var after = copy before
    after.steps.insert(rng.below(before.steps.size + 1), random_step(edit rng, has_amounts))
    for target in 0..6 { expect after.rank(target) <= before.rank(target) }
  }
}

// Returns none if the order is too costly.
fn Problem.plan(self, order: [Quantity<Item>]) -> OrderOutcome<Item>? {
  cheapest.plan(@steps, @have, order, @measure) catch TooCostly(_) { return none }
}

// Counts the item in the tree of steps under one of the line's item.
fn Problem.count_under(self, plan: Plan<Item>, at: Size, item: Item) -> i128 {
  line = plan.lines[at]
  if line.item == item { return 1 }
  step = line.step else return 0
  var count: i128 = 0
  for i, input in @steps[step].inputs {
    count += capped(input.amount * @count_under(plan, line.sources[i], item))
  }

  capped(count)
}

fn Problem.check_amounts(self, order: [Quantity<Item>], plan: Plan<Item>) {
  for line in plan.lines {
    var count: i128 = 0
    for entry in order {
      root = plan.lines.find_where(other => other.item == entry.item) else panic("it has no line")
      count += capped(entry.amount * @count_under(plan, root, line.item))
    }

    expect match line.amount {
      :exactly(n) => n == count and count < Int.max_value()
      :too_many => count >= Int.max_value()
    }
  }
}

// Follows the plan from top to bottom, unless it has too many of something to count.
fn Problem.carry_out(self, order: [Quantity<Item>], plan: Plan<Item>) {
  var stock = List<i128>.filled(6, 0), spent: i128 = 0
  for line in plan.lines {
    :exactly(runs) = line.amount else return
    if line.step is some(step) {
      spent += i128(runs) * @steps[step].cost
      for input in @steps[step].inputs { stock[input.item] -= i128(runs) * input.amount }
      expect stock.all(left => left >= 0)
    }

    stock[line.item] += runs
  }

  for entry in order { stock[entry.item] -= entry.amount }
  expect stock.all(left => left == 0)
  expect @measure is :max or spent == plan.cost
}

fn Problem.check_order(self, order: [Quantity<Item>]) {
  var impossible = List<Item>()
  for entry in order {
    if @least_cost(entry.item) is none { impossible.push_unique(entry.item) }
  }

  if not impossible.is_empty() {
    some(:blocked(found)) = @plan(order) else panic("it should be blocked")
    expect found.items == impossible
    @check_blockage(impossible, found.blockage)
    return
  }

  whole = CountedStep<Item> { inputs: order, output: 0, cost: 0 }
  least = @charge(whole, items(order).filter_map(item => @least_cost(item)))
  if least >= cost_limit {
    expect @plan(order) is none
    return
  }

  some(:planned(plan)) = @plan(order) else panic("it should be planned")
  expect plan.cost == least
  @check_lines(
    items(order),
    plan.lines.map(line => Line {
      item: line.item,
      cost: line.cost,
      step: line.step,
      sources: line.sources,
    }),
  )
  @check_amounts(order, plan)
  @carry_out(order, plan)
  for line in plan.lines {
    some(:made(alone)) = @find(line.item) else panic("it should be made alone")
    expect alone.cost == line.cost and alone.lines.last()?.step == line.step
  }
}

fn random_order(edit rng: random.Rng) -> List<Quantity<Item>> {
  var order = List<Quantity<Item>>()
  for _ in 0..rng.below(5) { order.push(random_quantity(edit rng, true)) }
  order
}

// With free steps, ties are common, and amounts outgrow the total.
test "every plan agrees with the model, on random recipe books" {
  measure = each(Measure.all)
  has_free_steps = each(false, true)
  var rng = random.new(5)
  for _ in 0..1_000 {
    var problem = random_problem(edit rng, measure, true)
    if has_free_steps {
      for edit step in problem.steps { step.cost = rng.below(2) }
    }

    for _ in 0..4 { problem.check_order(random_order(edit rng)) }
  }
}

test "every plan agrees with the model" (
  recipes: CountedRecipes,
  have: Inputs,
  order: Quantities,
  measure: Measure,
) {
  steps = recipes.map(((inputs, output, cost)) => CountedStep<Item> { inputs, output, cost })
  Problem { steps, have, measure }.check_order(order)
}

fn Problem.rank_order(self, order: [Quantity<Item>]) -> i128 {
  outcome = @plan(order) else return cost_limit
  match outcome {
    :planned(plan) => plan.cost
    :blocked(_) => i128(cost_limit) + 1
  }
}

test "adding a step anywhere in the list never raises an order's total" {
  measure = each(Measure.all)
  var rng = random.new(6)
  for _ in 0..1_000 {
    before = random_problem(edit rng, measure, true)
    var after = copy before
    after.steps.insert(rng.below(before.steps.size + 1), random_step(edit rng, true))
    order = random_order(edit rng)
    expect after.rank_order(order) <= before.rank_order(order)
  }
}

fn Problem.compare(self, target: Item) -> List<Way<Item>> {
  cheapest.compare(@steps, @have, target, @measure)
}

fn Problem.check_way(self, target: Item, way: Way<Item>) {
  step = @steps[way.step]
  input_costs = items(step.inputs).filter_map(input => @least_cost(input, [target]))
  if input_costs.size < step.inputs.size {
    expect way.outcome is :unusable
    return
  }

  least = @charge(step, input_costs)
  if least >= cost_limit {
    expect way.outcome is :too_costly
    return
  }

  :made(derivation) = way.outcome else panic("it should have a derivation")
  expect derivation.cost == least
  expect derivation.lines.last() is some(last) and last.step == way.step and last.cost == least
  @check_lines([target], derivation.lines, compared: [target])
}

fn Problem.check_comparison(self, target: Item) {
  ways = @compare(target)
  for at, step in @steps {
    expect ways.count(way => way.step == at) == Int(step.output == target)
  }

  for way in ways { @check_way(target, way) }
  expect ways
    .map(way => if way.outcome is :made(made) {
      (0, made.cost, way.step)
    } else {
      (1, 0, way.step)
    })
    .is_sorted()

  // The winner is among the entries, and the first one costs the same.
  if not @have.has(target) and @find(target) is some(:made(best)) {
    expect ways[0].outcome is :made(first) and first.cost == best.cost
    expect ways.any(way => way.outcome == :made(best))
  }
}

test "every comparison agrees with the model, on random recipe books" {
  measure = each(Measure.all)
  has_free_steps = each(false, true)
  var rng = random.new(7)
  for _ in 0..1_000 {
    var problem = random_problem(edit rng, measure, true)
    if has_free_steps {
      for edit step in problem.steps { step.cost = rng.below(2) }
    }

    for target in 0..6 { problem.check_comparison(target) }
  }
}

test "every comparison agrees with the model" (
  recipes: CountedRecipes,
  have: Inputs,
  measure: Measure,
) {
  steps = recipes.map(((inputs, output, cost)) => CountedStep<Item> { inputs, output, cost })
  for target in 0..6 { Problem { steps, have, measure }.check_comparison(target) }
}

fn Problem.rank_step(self, step: Size) -> i128 {
  ways = @compare(@steps[step].output)
  way = ways.first_where(other => other.step == step) else panic("it has no entry")
  match way.outcome {
    :made(derivation) => derivation.cost
    :too_costly => cost_limit
    :unusable => i128(cost_limit) + 1
  }
}

test "adding a step anywhere in the list never raises another step's cost" {
  measure = each(Measure.all)
  var rng = random.new(8)
  for _ in 0..1_000 {
    before = random_problem(edit rng, measure, true)
    var after = copy before
    added = rng.below(before.steps.size + 1)
    after.steps.insert(added, random_step(edit rng, true))
    for step in 0..before.steps.size {
      expect after.rank_step(if step < added { step } else { step + 1 }) <= before.rank_step(step)
    }
  }
}
