// Fills an order, with one search for all of its items.
part orders_proof

import ../cheapest { BlockedOrder, Line, OrderOutcome, Plan, Quantity, TooCostly, cost_limit }
import ../rules {
  CountedProblem, amounts_of, cost_of_amounts, has_just_needed_lines, has_no_repeats,
  is_cheapest_first, items_of,
}
import ./blockage
import ./lemmas { is_priced_to_limit, supplies }
import ./search
import ./tally
import ./trim { are_all_used }

// Does the work of `plan`, which repeats these claims for its callers to read.
pub fn fill<Item: Key + Copy + Owned>(
  problem: CountedProblem<Item>,
  order: [Quantity<Item>],
) -> OrderOutcome<Item> fails TooCostly {
  claim if succeeds { problem.is_order_answer(order, result) }
  claim if fails { problem.totals_at_least(order, cost_limit) }
  claim (succeeds and result is :blocked(_))
    == any entry in order { not problem.can_make(entry.item) }

  targets = order.map(entry => entry.item)
  found = search.run(problem, targets)
  items = blockage.missing_among(targets, found.positions)
  if not items.is_empty() {
    in_the_way = blockage.explain(problem, items, found.positions)

    // A target was never reached, so the search went on until nothing more could be made.
    prove not found.has_all(targets)
    return :blocked(BlockedOrder { items, blockage: in_the_way })
  }

  positions = targets.map(target => found.positions[target])
  needed = trim.needed_lines(found.lines, positions)
  proof trim.is_still_derivation(problem, found.lines, needed.lines)
  prove positions.map(root => found.lines[root].item) == items_of(order)
  :planned(plan_from(problem, order, needed.roots, needed.lines))
}

// Works out the total and the amounts. `roots` has the line for each of the order's entries.
fn plan_from<Item: Key + Copy + Owned>(
  problem: CountedProblem<Item>,
  order: [Quantity<Item>],
  roots: [Size],
  lines: [Line<Item>],
) -> Plan<Item> fails TooCostly {
  // This can't be a `proved require` (README.md, "Changing the package").
  spec has_cheapest_lines = are_cheapest_for(problem, order, roots, lines)

  proved require problem.is_derivation(lines), are_all_used(lines, roots)
  proved require roots.size == order.size, every root in roots { root < lines.size }
  claim if has_cheapest_lines and succeeds { problem.is_plan(order, result) }
  claim if has_cheapest_lines and fails { problem.totals_at_least(order, cost_limit) }

  // An order is priced as a free step would be, with the ordered items as its inputs.
  cost = search.price(0, roots, order.map(entry => entry.amount), lines, problem.measure)
  proof if has_cheapest_lines { tally.total_is_least(problem, order, roots, lines, cost) }
  if cost == cost_limit { fail TooCostly {} }

  made = Plan { cost, lines: tally.with_amounts(problem, order, roots, lines) }
  proof if has_cheapest_lines { completes_a_plan(problem, order, roots, lines) }
  made
}
