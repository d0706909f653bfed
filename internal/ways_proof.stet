// Why a search without the target finds the cheapest derivation that ends with each step.
part of ways

// `without` is the problem that was asked, except that the target can't be had.
spec fn is_without<Item: Key + Copy + Owned>(
  asked: CountedProblem<Item>,
  without: CountedProblem<Item>,
  target: Item,
) -> Bool {
  without.measure == asked.measure
    and without.amounts == asked.amounts
    and are_disabled(asked.steps, without.steps, target)
    and every item: Item {
      without.have.has(item) == (asked.have.has(item) and item != target)
    }
}

spec fn are_disabled<Item: Key + Copy + Owned>(
  steps: [Step<Item>],
  disabled: [Step<Item>],
  target: Item,
) -> Bool {
  disabled.size == steps.size and every at, step in steps {
    disabled[at].output == step.output
      and disabled[at].cost == step.cost
      and if step.output == target {
        disabled[at].inputs == [target]
      } else {
        disabled[at].inputs == step.inputs
      }
  }
}

spec fn is_step_at<Item: Key + Copy + Owned>(
  asked: CountedProblem<Item>,
  step: CountedStep<Item>,
  position: Size,
) -> Bool {
  plain = asked.steps.get(position) else return false
  plain.output == step.output
    and plain.cost == step.cost
    and plain.inputs == items_of(step.inputs)
    and asked.amounts_for(position) == amounts_of(step.inputs)
}

// The derivations of `without` are just those of `asked` that don't have the target.
proof fn has_same_derivations<Item: Key + Copy + Owned>(
  asked: CountedProblem<Item>,
  without: CountedProblem<Item>,
  target: Item,
  lines: [Line<Item>],
) {
  require is_without(asked, without, target)
  claim without.is_derivation(lines)
    == (asked.is_derivation(lines) and every line in lines { line.item != target })
  claim every line in lines {
    without.true_cost(lines, line) == asked.true_cost(lines, line)
  }

  // A line for the target would need an earlier one.
  prove every at in 0..lines.size {
    if without.is_derivation(lines) { lines[at].item != target }
  }
}

// A derivation is still one when its last line is left off.
proof fn one_less_line<Item: Key + Copy + Owned>(
  problem: CountedProblem<Item>,
  lines: [Line<Item>],
) {
  require problem.is_derivation(lines), lines.size > 0
  claim problem.is_derivation(lines[..lines.size - 1])
  claim if problem.is_priced(lines) { problem.is_priced(lines[..lines.size - 1]) }
}

// A step can't be used unless each of its inputs can be made without its output.
proof fn needs_its_inputs<Item: Key + Copy + Owned>(
  asked: CountedProblem<Item>,
  without: CountedProblem<Item>,
  step: Size,
) {
  require step < asked.steps.size, is_without(asked, without, asked.steps[step].output)
  claim if asked.can_use(step) {
    every input in asked.steps[step].inputs { without.can_make(input) }
  }

  prove every other: Candidate<Item> {
    every i, input in asked.steps[step].inputs {
      if asked.ends_with(other.lines, step) { without.can_make(input) }
    }
  } by {
    last = other.lines.size - 1
    earlier = Candidate { lines: other.lines[..last] }
    prove earlier.lines[other.lines[last].sources[i]].item == input
  }
}

// If a step's inputs are all among the cheapest lines, it can be used, and for no less than they
// say.
proof fn is_usable_at_best<Item: Key + Copy + Owned>(
  asked: CountedProblem<Item>,
  without: CountedProblem<Item>,
  step: Size,
  lines: [Line<Item>],
  line: Line<Item>,
) {
  require is_without(asked, without, line.item), without.is_derivation(lines)
  require search.are_cheapest(without, lines)
  require line.step == step, asked.follows(lines + [line], lines.size)
  require line.cost <= asked.true_cost(lines, line)
  claim asked.can_use(step), asked.way_costs_at_least(step, line.cost)

  has_same_derivations(asked, without, line.item, lines)
  longer = Candidate { lines: lines + [line] }
  prove asked.ends_with(longer.lines, step)

  prove every other: Candidate<Item> {
    if asked.ends_with(other.lines, step) and asked.is_priced(other.lines) {
      other.lines.last() is some(rival) and rival.cost >= line.cost
    }
  } by {
    last = other.lines.size - 1
    earlier = Candidate { lines: other.lines[..last] }
    one_less_line(asked, other.lines)
    has_same_derivations(asked, without, line.item, earlier.lines)
    prove asked.follows(other.lines, last)
    prove without.is_derivation(earlier.lines) and without.is_priced(earlier.lines)
    sources = other.lines[last].sources
    prove every i, source in sources { lines[line.sources[i]].cost <= earlier.lines[source].cost }
    lemmas.cheaper_inputs(
      asked.measure,
      lines,
      line.sources,
      other.lines,
      sources,
      asked.amounts_for(step),
    )
  }
}

// The line takes the step at its true cost, from lines that were settled without its output.
spec fn can_end_a_way<Item: Key + Copy + Owned>(
  asked: CountedProblem<Item>,
  without: CountedProblem<Item>,
  step: Size,
  lines: [Line<Item>],
  line: Line<Item>,
) -> Bool {
  is_without(asked, without, line.item)
    and without.is_derivation(lines)
    and is_priced_to_limit(without, lines)
    and without.makes_nothing_in_hand(lines)
    and has_no_repeats(lines)
    and is_cheapest_first(lines)
    and line.step == step
    and asked.follows(lines + [line], lines.size)
    and line.cost == asked.true_cost(lines, line)
    and line.cost < cost_limit
}

// The lines that a step's inputs need, and then its own, have the form of a derivation.
proof fn completes_a_way<Item: Key + Copy + Owned>(
  asked: CountedProblem<Item>,
  without: CountedProblem<Item>,
  step: Size,
  lines: [Line<Item>],
  line: Line<Item>,
  derivation: Derivation<Item>,
) {
  require is_without(asked, without, line.item), without.is_derivation(lines)
  require is_priced_to_limit(without, lines), without.makes_nothing_in_hand(lines)
  require has_no_repeats(lines), is_cheapest_first(lines)
  require step < asked.steps.size, has_just_needed_lines(lines, asked.steps[step].inputs)
  require line.step == step, asked.follows(lines + [line], lines.size)
  require line.cost == asked.true_cost(lines, line), line.cost < cost_limit
  require derivation.lines == lines + [line], derivation.cost == line.cost
  claim asked.is_way(step, derivation)

  has_same_derivations(asked, without, line.item, lines)
  lemmas.one_more_line(asked, lines, line)

  // Text and Int items get by with fewer of these steps, but some checked items don't.
  if lines.size > 0 {
    // The dearest of the lines supplies no other, so it's an input's.
    prove asked.steps[step].inputs.has(lines[lines.size - 1].item)

    // Its item has no other line, so it's one of the sources.
    prove line.sources.any(source => source == lines.size - 1)
  }

  // So no line costs more than the step's, and none was cut off at the limit.
  lemmas.costs_at_least_each_input(asked.measure, lines, line.sources, asked.amounts_for(step))
  prove every earlier in lines { earlier.cost <= line.cost }

  // Each input's line is a source, and every other line already supplied a later one.
  prove has_no_spare_lines(lines + [line])

  // No earlier line has the output.
  prove has_no_repeats(lines + [line]) and asked.ends_with(lines + [line], step)
}
