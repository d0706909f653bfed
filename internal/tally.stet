// Works out how many of each line's item an order needs.
part tally_balance, tally_proof

import ../cheapest { Amount, Line, Measure, PlanLine, Quantity, amount_limit, cost_limit }
import ../rules {
  Candidate, CountedProblem, amount_among, amount_ordered, amounts_of, cost_in, cost_of_amounts,
  has_just_needed_lines, has_lines_for, has_no_repeats, is_cheapest_first, items_of, total_of,
}
import ./lemmas { is_priced_to_limit, supplies }
import ./search { are_cheapest, step_amounts }
import ./trim { are_all_used }

// A count stops at amount_limit, which stands for that many or more. An item that's too many to
// count needs at least as many of each input, so no other count is thrown off.
type Tally = Int where it >= 0

// `roots` has the line for each of the order's entries.
pub fn with_amounts<Item: Key + Copy + Owned>(
  problem: CountedProblem<Item>,
  order: [Quantity<Item>],
  roots: [Size],
  lines: [Line<Item>],
) -> List<PlanLine<Item>> {
  proved require problem.is_derivation(lines), are_all_used(lines, roots)
  proved require roots.size == order.size, every root in roots { root < lines.size }
  claim result.size == lines.size and every at, line in lines {
    result[at].item == line.item
      and result[at].cost == line.cost
      and result[at].step == line.step
      and result[at].sources == line.sources
  }

  // Some importers' releases can't prove this condition, so it can't be a `proved require`
  // (README.md, "Changing the package").
  claim if has_one_line_per_item(order, roots, lines) {
    every at, line in result {
      match line.amount {
        :exactly(amount) =>
          amount == problem.true_amount(order, lines, at) and amount < amount_limit
        :too_many => problem.true_amount(order, lines, at) >= amount_limit
      }
    }
  }

  counts = count_lines(problem, order, roots, lines)
  List.filled_by(lines.size, at => PlanLine {
    item: lines[at].item,
    cost: lines[at].cost,
    step: lines[at].step,
    sources: lines[at].sources,
    amount: if counts[at] < amount_limit { :exactly(counts[at]) } else { :too_many },
  })
}

// Only later lines use an item, so one pass from the end has each count ready when it's needed.
fn count_lines<Item: Key + Copy + Owned>(
  problem: CountedProblem<Item>,
  order: [Quantity<Item>],
  roots: [Size],
  lines: [Line<Item>],
) -> List<Tally> {
  proved require problem.is_derivation(lines), are_all_used(lines, roots)
  proved require roots.size == order.size, every root in roots { root < lines.size }
  claim result.size == lines.size and every count in result { count >= 1 }

  // As in `with_amounts`, the condition can't be a `proved require`.
  claim if has_one_line_per_item(order, roots, lines) {
    every at in 0..lines.size {
      result[at] == min(problem.true_amount(order, lines, at), amount_limit)
    }
  }

  var counts = List<Tally>.filled(lines.size, 0)
  add_uses(edit counts, roots, order.map(entry => entry.amount), 1)

  for at in reverse 0..lines.size {
    invariant counts.size == lines.size, every root in roots { counts[root] >= 1 }
    invariant every later in at..lines.size {
      every source in lines[later].sources { counts[source] >= 1 }
    }

    invariant if has_one_line_per_item(order, roots, lines) {
      every k in 0..lines.size {
        counts[k] == min(problem.demand(order, lines, max(at, k + 1), lines[k].item), amount_limit)
      }
    }

    step = lines[at].step else continue
    runs = counts[at]

    // The line is ordered, or supplies a later one that has been counted.
    prove runs >= 1
    add_uses(edit counts, lines[at].sources, step_amounts(problem, step), runs)
    proof if has_one_line_per_item(order, roots, lines) {
      prove every k in 0..lines.size {
        counts[k] == min(problem.demand(order, lines, max(at, k + 1), lines[k].item), amount_limit)
      } by {
        is_same_by_item(
          lines,
          lines[at].sources,
          problem.steps[step].inputs,
          problem.amounts_for(step),
          k,
        )

        // A line uses nothing from itself or from later lines, so their counts are final.
        prove k < at or amount_from(lines[at].sources, problem.amounts_for(step), k) == 0
      }
    }
  }

  counts
}

fn add_uses(edit counts: List<Tally>, sources: [Size], amounts: [Amount], runs: Tally) {
  proved require every source in sources { source < counts.size }
  claim counts.size == old counts.size and every k in 0..counts.size {
    counts[k] == min((old counts)[k] + runs * amount_from(sources, amounts, k), amount_limit)
  }

  claim every k in 0..counts.size { counts[k] >= (old counts)[k] }
  claim every source in sources { counts[source] >= runs }

  for i, source in sources {
    counts[source] = counts[source].saturating_add(runs.saturating_mul(amounts.get(i) else 1))
  }
}
