// A model that tries every derivation, in arithmetic that's exact until far past the limit. It
// shares no definitions with the search or with the claims, so that one slip can't change both.
import cheapest { Blockage, CountedStep, Line, Measure, Outcome, Quantity, TooCostly, cost_limit }

// With so few items, generated steps often share inputs and form loops.
pub type Item = Int where 0 <= it < 6

pub data Problem { steps: List<CountedStep<Item>>, have: List<Item>, measure: Measure }

// Amounts multiply at each step, which would overflow even an i128. This is twice the limit.
pub fn capped(n: i128) -> i128 { min(n, 2 * i128(cost_limit)) }

pub fn items(quantities: [Quantity<Item>]) -> List<Item> {
  quantities.map(quantity => quantity.item)
}

pub fn Problem.charge(self, step: CountedStep<Item>, input_costs: [i128]) -> i128 {
  var sum: i128 = 0
  for i, input in step.inputs { sum += capped(input.amount * input_costs[i]) }
  capped(
    step.cost + match @measure {
      :sum => sum
      :max => input_costs.max() else 0
    }
  )
}

// Tries every tree of steps in which no item is made from itself, or from one of `above`.
pub fn Problem.least_cost(self, item: Item, above: List<Item> = []) -> i128? {
  if above.has(item) { return none }
  if @have.has(item) { return 0 }
  var costs = List<i128>()
  for step in @steps {
    if step.output != item { continue }
    input_costs = items(step.inputs).filter_map(input => @least_cost(input, above + [item]))
    if input_costs.size == step.inputs.size { costs.push(@charge(step, input_costs)) }
  }

  costs.min()
}

// No step that's listed before the one that was taken makes the line's item as cheaply. A free step
// is let off if it waits for an input that costs as much as the item.
fn Problem.check_ties(self, line: Line<Item>, taken: Size, above: List<Item>) {
  for rival in @steps[..taken] {
    if rival.output != line.item { continue }
    input_costs = items(rival.inputs).filter_map(input => @least_cost(input, above))
    if input_costs.size < rival.inputs.size or @charge(rival, input_costs) > line.cost { continue }
    expect rival.cost == 0
    expect items(rival.inputs)
      .any(input => not @have.has(input) and @least_cost(input, above) == i128(line.cost))
  }
}

// An item in `compared` is made by a given step, even if it's in hand or another step is better.
pub fn Problem.check_lines(self, targets: [Item], lines: [Line<Item>], compared: List<Item> = []) {
  expect targets.all(target => lines.any(line => line.item == target))
  expect Set.of(lines.map(line => line.item)).size == lines.size
  expect lines.map(line => line.cost).is_sorted()
  for at, line in lines {
    expect targets.has(line.item) or lines.any(other => other.sources.has(at))
    if line.step is some(step) {
      sources = line.sources.map(source => lines[..at][source])
      expect @steps[step].output == line.item
      expect items(@steps[step].inputs) == sources.map(source => source.item)
      expect line.cost == @charge(@steps[step], sources.map(source => i128(source.cost)))
      if compared.has(line.item) { continue }
      expect not @have.has(line.item)
      expect @least_cost(line.item, compared) == i128(line.cost)
      @check_ties(line, step, compared)
    } else {
      expect @have.has(line.item) and line.cost == 0 and line.sources.is_empty()
    }
  }
}

// Returns the fewest steps that lie between any target and an item that's in its way.
fn Problem.distance(self, targets: [Item], item: Item) -> Int {
  var near: List<Item> = copy targets, distance = 0
  while not near.has(item) {
    inputs = @steps.filter(step => near.has(step.output)).flat_map(step => items(step.inputs))
    near = Set.of(near + inputs.filter(input => @least_cost(input) is none)).into_list()
    distance += 1
    expect distance < 6
  }

  distance
}

pub fn Problem.check_blockage(self, targets: [Item], blockage: Blockage<Item>) {
  var wanted: List<Item> = copy targets
  for blocked in blockage.steps {
    step = @steps[blocked.step]
    var missing = List<Item>()
    for input in items(step.inputs) {
      if @least_cost(input) is none { missing.push_unique(input) }
    }

    expect wanted.has(step.output)
    expect blocked.missing == missing and not missing.is_empty()
    for item in missing { wanted.push_unique(item) }
  }

  for at, step in @steps {
    expect blockage.steps.count(blocked => blocked.step == at) == Int(wanted.has(step.output))
  }

  expect blockage.dead_ends == wanted.filter(item => not @steps.any(step => step.output == item))
  expect blockage.steps.map(blocked => @distance(targets, @steps[blocked.step].output)).is_sorted()
  expect blockage.dead_ends.map(item => @distance(targets, item)).is_sorted()
}

// The package's own answer, which the tests of every call look at. It's none if the target is too
// costly.
pub fn Problem.find(self, target: Item) -> Outcome<Item>? {
  cheapest.find_counted(@steps, @have, target, @measure) catch TooCostly(_) { return none }
}
