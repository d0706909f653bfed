// Finds the cheapest derivation that ends with each step that makes a target.
//
// No item is derived from itself, so those steps' inputs have to be made without the target. One
// search finds them all, in a problem where the target is neither in hand nor can be made.
import ../cheapest { CountedStep, Derivation, Line, Measure, Step, Way, WayOutcome, cost_limit }
import ../rules { CountedProblem, input_amounts, plain_steps }
import ./search { Settled }
import ./trim

// Returns an entry for each step that makes the target.
pub fn in_list_order<Item: Key + Copy + Owned>(
  steps: [CountedStep<Item>],
  have: [Item],
  target: Item,
  measure: Measure,
) -> List<Way<Item>> {
  makers = steps_that_make(steps, target)
  others = disable_makers(plain_steps(steps), target)
  supplies = have.filter(item => item != target)
  amounts = input_amounts(steps)
  without = CountedProblem { steps: others, have: supplies, measure, amounts }
  inputs = makers.flat_map(step => steps[step].inputs.map(input => input.item))
  found = search.run(without, inputs)

  var ways = List<Way<Item>>()
  for step in makers {
    ways.push(Way { step, outcome: finish_with(steps[step], step, found, measure) })
  }

  ways
}

fn steps_that_make<Item: Key + Copy + Owned>(
  steps: [CountedStep<Item>],
  target: Item,
) -> List<Size> {
  var makers = List<Size>()
  for position, step in steps {
    if step.output == target { makers.push(position) }
  }

  makers
}

// Has each step that makes the target wait for the target, so that it never fires. Removing those
// steps would change the others' positions.
fn disable_makers<Item: Key + Copy + Owned>(
  take steps: List<Step<Item>>,
  target: Item,
) -> List<Step<Item>> {
  for edit step in steps {
    if step.output == target { step.inputs = [target] }
  }

  steps
}

// Adds the step's line to those that its inputs need. `position` is the step's, in the caller's
// list.
fn finish_with<Item: Key + Copy + Owned>(
  step: CountedStep<Item>,
  position: Size,
  found: Settled<Item>,
  measure: Measure,
) -> WayOutcome<Item> {
  if not step.inputs.all(input => found.positions.has(input.item)) { return :unusable }

  sources = step.inputs.map(input => found.positions[input.item])
  amounts = step.inputs.map(input => input.amount)
  cost = search.price(step.cost, sources, amounts, found.lines, measure)
  if cost == cost_limit { return :too_costly }

  needed = trim.needed_lines(found.lines, sources)
  var lines = take needed.lines
  lines.push(Line { item: step.output, cost, step: position, sources: needed.roots })
  :made(Derivation { cost, lines })
}
