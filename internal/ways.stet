// Finds the cheapest derivation that ends with each step that makes a target.
//
// No item is derived from itself, so those steps' inputs have to be made without the target. One
// search finds them all, in a problem where the target is neither in hand nor can be made.
part ways_proof

import ../cheapest { CountedStep, Derivation, Line, Measure, Step, Way, WayOutcome, cost_limit }
import ../rules {
  Candidate, CountedProblem, amounts_of, has_just_needed_lines, has_no_repeats, has_no_spare_lines,
  input_amounts, is_cheapest_first, items_of, plain_steps,
}
import ./lemmas { is_priced_to_limit }
import ./search { Settled }
import ./trim

// Returns an entry for each step that makes the target.
pub fn in_list_order<Item: Key + Copy + Owned>(
  steps: [CountedStep<Item>],
  have: [Item],
  target: Item,
  measure: Measure,
) -> List<Way<Item>> {
  spec asked = CountedProblem.of(steps, have, measure)

  claim asked.lists_each_way(target, result)
  claim every way in result { asked.is_outcome_of(way.step, way.outcome) }
  claim result.strictly_sorted((a, b) => a.step < b.step)

  makers = steps_that_make(steps, target)
  others = disable_makers(plain_steps(steps), target)
  in_hand = have.filter(item => item != target)
  amounts = input_amounts(steps)
  without = CountedProblem { steps: others, have: in_hand, measure, amounts }
  inputs = makers.flat_map(step => steps[step].inputs.map(input => input.item))
  found = search.run(without, inputs)

  var ways = List<Way<Item>>(), workspace = trim.Workspace(found.lines.size)
  for at, step in makers {
    invariant ways.size == at and every i, way in ways { way.step == makers[i] }
    invariant every way in ways { asked.is_outcome_of(way.step, way.outcome) }

    outcome = finish_with(steps[step], step, without, found, edit workspace, proof_only(asked))
    ways.push(Way { step, outcome })
  }

  ways
}

fn steps_that_make<Item: Key + Copy + Owned>(
  steps: [CountedStep<Item>],
  target: Item,
) -> List<Size> {
  claim every position in result { position < steps.size and steps[position].output == target }
  claim every position, step in steps {
    if step.output == target { result.any(maker => maker == position) }
  }

  claim result.strictly_sorted((a, b) => a < b)

  var makers = List<Size>()
  for position, step in steps {
    if step.output == target { makers.push(position) }
  }

  makers
}

// Has each step that makes the target wait for the target, so that it never fires. Removing those
// steps would change the others' positions.
fn disable_makers<Item: Key + Copy + Owned>(
  take steps: List<Step<Item>>,
  target: Item,
) -> List<Step<Item>> {
  claim are_disabled(old steps, result, target)

  for edit step in steps {
    if step.output == target { step.inputs = [target] }
  }

  steps
}

// Gives one step its derivation or its mark. `position` is the step's, in the caller's list.
fn finish_with<Item: Key + Copy + Owned>(
  step: CountedStep<Item>,
  position: Size,
  without: CountedProblem<Item>,
  found: Settled<Item>,
  edit workspace: trim.Workspace,
  asked: ProofOnly<CountedProblem<Item>>,
) -> WayOutcome<Item> {
  // The search ran without the step's output, and found each input that can be made, at its least
  // cost. This can't be a `proved require` (README.md, "Changing the package").
  spec has_cheapest_inputs = is_step_at(asked, step, position)
    and is_without(asked, without, step.output)
    and search.are_cheapest(without, found.lines)
    and every input in step.inputs {
      if without.can_make(input.item) { found.positions.has(input.item) }
    }

  proved require workspace.is_ready_for(found.lines.size)
  proved require without.is_derivation(found.lines), is_priced_to_limit(without, found.lines)
  proved require without.makes_nothing_in_hand(found.lines), is_cheapest_first(found.lines)
  claim workspace.is_ready_for(found.lines.size)
  claim if has_cheapest_inputs { asked.is_outcome_of(position, result) }

  proof if has_cheapest_inputs { needs_its_inputs(asked, without, position) }
  if not step.inputs.all(input => found.positions.has(input.item)) { return :unusable }

  sources = step.inputs.map(input => found.positions[input.item])
  amounts = step.inputs.map(input => input.amount)
  cost = search.price(step.cost, sources, amounts, found.lines, without.measure)
  spec untrimmed = Line { item: step.output, cost, step: position, sources }
  proof if has_cheapest_inputs {
    is_usable_at_best(asked, without, position, found.lines, untrimmed)
  }

  if cost == cost_limit { return :too_costly }

  // The output is only copied once it's known to be needed.
  line = Line { item: step.output, cost, step: position, sources }
  :made(derivation_ending_with(line, found.lines, edit workspace, asked, proof_only(without)))
}

// Returns the lines that the line's sources need, and then the line itself.
fn derivation_ending_with<Item: Key + Copy + Owned>(
  take line: Line<Item>,
  lines: [Line<Item>],
  edit workspace: trim.Workspace,
  asked: ProofOnly<CountedProblem<Item>>,
  without: ProofOnly<CountedProblem<Item>>,
) -> Derivation<Item> {
  spec step = (old line).step else 0

  // This can't be a `proved require` (README.md, "Changing the package").
  spec ends_a_way = can_end_a_way(asked, without, step, lines, old line)

  proved require every source in line.sources { source < lines.size }
  proved require trim.refers_back(lines), workspace.is_ready_for(lines.size)
  claim workspace.is_ready_for(lines.size), result.cost == old line.cost
  claim if ends_a_way { asked.is_way(step, result) }

  needed = trim.needed_lines_in(lines, line.sources, edit workspace)
  spec earlier = needed.lines
  proof if ends_a_way {
    trim.is_still_derivation(without, lines, earlier)

    // Renumbering the sources doesn't change what they cost.
    lemmas.equally_costly_inputs(
      asked.measure,
      lines,
      line.sources,
      earlier,
      needed.roots,
      asked.amounts_for(step),
    )
  }

  cost = line.cost
  var kept = take needed.lines
  line.sources = needed.roots
  kept.push(line)
  derivation = Derivation { cost, lines: kept }
  proof if ends_a_way {
    completes_a_way(asked, without, step, earlier, derivation.lines[earlier.size], derivation)
  }

  derivation
}
