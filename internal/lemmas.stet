// Facts about derivations that several proofs use.
import ../cheapest { Amount, Line, Measure, cost_limit }
import ../rules { CountedProblem, cost_of_amounts }

// Each line states its true cost, or cost_limit if that's less.
pub spec fn is_priced_to_limit<Item: Key + Copy + Owned>(
  problem: CountedProblem<Item>,
  lines: [Line<Item>],
) -> Bool {
  every line in lines { line.cost == min(problem.true_cost(lines, line), cost_limit) }
}

// The sources are the lines for the first few inputs.
pub spec fn supplies<Item: Key + Copy + Owned>(
  lines: [Line<Item>],
  sources: [Size],
  inputs: [Item],
) -> Bool {
  sources.size <= inputs.size
    and every i, source in sources { source < lines.size and lines[source].item == inputs[i] }
}

// If no input costs more, then neither do all of them together.
pub proof fn cheaper_inputs<Item: Key + Copy + Owned>(
  measure: Measure,
  lines: [Line<Item>],
  sources: [Size],
  others: [Line<Item>],
  other_sources: [Size],
  amounts: [Amount],
) {
  require sources.size == other_sources.size
  require every i in 0..sources.size {
    sources[i] < lines.size
      and other_sources[i] < others.size
      and lines[sources[i]].cost <= others[other_sources[i]].cost
  }

  claim cost_of_amounts(measure, lines, sources, amounts)
    <= cost_of_amounts(measure, others, other_sources, amounts)
  decreases sources.size

  last = sources.size - 1
  if last >= 0 {
    cheaper_inputs(measure, lines, sources[..last], others, other_sources[..last], amounts)
  }
}

// If each input costs the same, then so do all of them together.
pub proof fn equally_costly_inputs<Item: Key + Copy + Owned>(
  measure: Measure,
  lines: [Line<Item>],
  sources: [Size],
  others: [Line<Item>],
  other_sources: [Size],
  amounts: [Amount],
) {
  require sources.size == other_sources.size
  require every i in 0..sources.size {
    sources[i] < lines.size
      and other_sources[i] < others.size
      and lines[sources[i]].cost == others[other_sources[i]].cost
  }

  claim cost_of_amounts(measure, lines, sources, amounts)
    == cost_of_amounts(measure, others, other_sources, amounts)

  // The first lot is no dearer than the second.
  cheaper_inputs(measure, lines, sources, others, other_sources, amounts)

  // And the second is no dearer than the first.
  cheaper_inputs(measure, others, other_sources, lines, sources, amounts)
}

pub proof fn costs_at_least_each_input<Item: Key + Copy + Owned>(
  measure: Measure,
  lines: [Line<Item>],
  sources: [Size],
  amounts: [Amount],
) {
  claim every source in sources {
    source >= lines.size or lines[source].cost <= cost_of_amounts(measure, lines, sources, amounts)
  }

  decreases sources.size

  if sources.size > 0 {
    costs_at_least_each_input(measure, lines, sources[..sources.size - 1], amounts)
  }
}

// A derivation can be extended by a line that follows from it.
pub proof fn one_more_line<Item: Key + Copy + Owned>(
  problem: CountedProblem<Item>,
  lines: [Line<Item>],
  line: Line<Item>,
) {
  require problem.is_derivation(lines), is_priced_to_limit(problem, lines)
  require problem.follows(lines + [line], lines.size)
  require line.cost == min(problem.true_cost(lines, line), cost_limit)
  claim problem.is_derivation(lines + [line])
  claim is_priced_to_limit(problem, lines + [line])

  longer = lines + [line]

  prove every at in 0..longer.size {
    problem.true_cost(longer, longer[at]) == problem.true_cost(lines, longer[at])
  }
}
