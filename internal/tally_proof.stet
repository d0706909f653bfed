// Why a plan's amounts and its total are right.
part of tally

// Adds up the amounts that the line at `at` supplies.
spec fn amount_from(sources: [Size], amounts: [Amount], at: Int) -> Int {
  claim result >= 0
  claim (result > 0) == sources.any(source => source == at)

  last = sources.last() else return 0
  others = amount_from(sources[..sources.size - 1], amounts, at)
  if last == at { others + (amounts.get(sources.size - 1) else 1) } else { others }
}

// No item has two lines, and `roots` has the one for each of the order's entries.
pub spec fn has_one_line_per_item<Item: Key + Copy + Owned>(
  order: [Quantity<Item>],
  roots: [Size],
  lines: [Line<Item>],
) -> Bool {
  has_no_repeats(lines) and supplies(lines, roots, items_of(order))
}

// An item has one line, so counting by line is counting by item.
proof fn is_same_by_item<Item: Key + Copy + Owned>(
  lines: [Line<Item>],
  sources: [Size],
  items: [Item],
  amounts: [Amount],
  at: Int,
) {
  require has_no_repeats(lines), 0 <= at < lines.size
  require sources.size == items.size, supplies(lines, sources, items)
  claim amount_from(sources, amounts, at) == amount_among(items, amounts, lines[at].item)
  decreases sources.size

  last = sources.size - 1
  if last >= 0 {
    is_same_by_item(lines, sources[..last], items[..last], amounts, at)
  }
}

// If no ordered item is cheaper in `other`, then neither is the order.
proof fn compare_totals<Item: Key + Copy + Owned>(
  measure: Measure,
  order: [Quantity<Item>],
  amounts: [Amount],
  roots: [Size],
  lines: [Line<Item>],
  other: [Line<Item>],
) {
  spec total = cost_of_amounts(measure, lines, roots, amounts)

  require roots.size == order.size, order.size <= amounts.size
  require every i, entry in order {
    amounts[i] == entry.amount
      and roots[i] < lines.size
      and lines[roots[i]].cost <= cost_in(other, entry.item)
  }

  claim total <= total_of(measure, other, order)
  claim if every i, entry in order { lines[roots[i]].cost == cost_in(other, entry.item) } {
    total == total_of(measure, other, order)
  }

  decreases order.size

  last = order.size - 1
  if last >= 0 {
    compare_totals(measure, order[..last], amounts, roots[..last], lines, other)
  }
}

pub proof fn total_is_least<Item: Key + Copy + Owned>(
  problem: CountedProblem<Item>,
  order: [Quantity<Item>],
  roots: [Size],
  lines: [Line<Item>],
  cost: Int,
) {
  spec total = cost_of_amounts(problem.measure, lines, roots, amounts_of(order))

  require roots.size == order.size, supplies(lines, roots, items_of(order))
  require are_cheapest(problem, lines), has_no_repeats(lines), cost <= total

  claim total == total_of(problem.measure, lines, order)
  claim problem.totals_at_least(order, cost)

  compare_totals(problem.measure, order, amounts_of(order), roots, lines, lines)
  prove every other: Candidate<Item> {
    if problem.is_derivation(other.lines)
        and problem.is_priced(other.lines)
        and has_lines_for(other.lines, items_of(order)) {
      total_of(problem.measure, other.lines, order) >= cost
    }
  } by {
    compare_totals(problem.measure, order, amounts_of(order), roots, lines, other.lines)
  }
}

// The last line is ordered, so no line costs more than the total, and none was cut off at the
// limit.
pub proof fn is_within_total<Item: Key + Copy + Owned>(
  problem: CountedProblem<Item>,
  order: [Quantity<Item>],
  roots: [Size],
  lines: [Line<Item>],
) {
  require roots.size == order.size, supplies(lines, roots, items_of(order))
  require has_no_repeats(lines),
    is_cheapest_first(lines),
    has_just_needed_lines(lines, items_of(order))
  require is_priced_to_limit(problem, lines)
  require cost_of_amounts(problem.measure, lines, roots, amounts_of(order)) < cost_limit
  claim problem.is_priced(lines)

  lemmas.costs_at_least_each_input(problem.measure, lines, roots, amounts_of(order))
}
