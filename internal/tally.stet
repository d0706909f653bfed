// Works out how many of each line's item an order needs.
import ../cheapest { Amount, Count, Line, PlanLine, Quantity, amount_limit }
import ../rules { Problem }

// A count stops at amount_limit, which stands for that many or more. An item that's too many to
// count needs at least as many of each input, so no other count is thrown off.
type Tally = Int where it >= 0

// `roots` has the line for each of the order's entries.
pub fn with_amounts<Item: Key + Copy + Owned>(
  problem: Problem<Item>,
  order: [Quantity<Item>],
  roots: [Size],
  lines: [Line<Item>],
) -> List<PlanLine<Item>> {
  var counts = List<Tally>.filled(lines.size, 0)
  add_uses(edit counts, roots, order.map(entry => entry.amount), 1)

  // Only later lines use an item, so its count is complete by the time that its line is reached.
  for at in reverse 0..lines.size {
    step = lines[at].step else continue
    runs = counts[at]
    add_uses(edit counts, lines[at].sources, problem.amounts_for(step), runs)
  }

  List.filled_by(lines.size, at => PlanLine {
    item: lines[at].item,
    cost: lines[at].cost,
    step: lines[at].step,
    sources: lines[at].sources,
    amount: if counts[at] < amount_limit { :exactly(counts[at]) } else { :too_many },
  })
}

fn add_uses(edit counts: List<Tally>, sources: [Size], amounts: [Amount], runs: Tally) {
  for i, source in sources {
    counts[source] = counts[source].saturating_add(runs.saturating_mul(amounts[i]))
  }
}
