// Why the cheapest lines for an order's items make a plan for it.
part of orders

// The lines are just those that the order needs, as the search settled them, and `roots` has the
// one for each of its entries.
spec fn are_cheapest_for<Item: Key + Copy + Owned>(
  problem: CountedProblem<Item>,
  order: [Quantity<Item>],
  roots: [Size],
  lines: [Line<Item>],
) -> Bool {
  supplies(lines, roots, items_of(order))
    and has_just_needed_lines(lines, items_of(order))
    and has_no_repeats(lines)
    and is_cheapest_first(lines)
    and is_priced_to_limit(problem, lines)
    and search.are_cheapest(problem, lines)
    and problem.makes_nothing_in_hand(lines)
    and problem.breaks_ties_in_order(lines)
}

// If the total is under the limit, the lines' costs are exact, and carrying them out leaves the
// order and costs the total.
proof fn completes_a_plan<Item: Key + Copy + Owned>(
  problem: CountedProblem<Item>,
  order: [Quantity<Item>],
  roots: [Size],
  lines: [Line<Item>],
) {
  spec total = cost_of_amounts(problem.measure, lines, roots, amounts_of(order))

  require problem.is_derivation(lines), are_cheapest_for(problem, order, roots, lines)
  require roots.size == order.size, total < cost_limit

  claim problem.are_best(lines), problem.balances(order, lines)
  claim if problem.measure is :sum { problem.spending(order, lines, lines.size) == total }

  tally.is_within_total(problem, order, roots, lines)
  tally.is_balanced(problem, order, lines)
  tally.spends_the_total(problem, order, roots, lines)
}
