// Why carrying out a plan leaves just the order, and costs just the total.
part of tally

// Once an item's line is done, I hold just what's still wanted of it. Until then I hold none.
proof fn stock_meets_demand<Item: Key + Copy + Owned>(
  problem: CountedProblem<Item>,
  order: [Quantity<Item>],
  lines: [Line<Item>],
  count: Int,
  item: Item,
) {
  spec is_made = any at in 0..count { lines[at].item == item }

  require problem.is_derivation(lines), has_no_repeats(lines), 0 <= count <= lines.size

  claim problem.stock(order, lines, count, item)
    == if is_made { problem.demand(order, lines, count, item) } else { 0 }
  claim is_made or count == lines.size or problem.amount_used(lines[count], item) == 0

  decreases count

  if count > 0 { stock_meets_demand(problem, order, lines, count - 1, item) }
}

pub proof fn is_balanced<Item: Key + Copy + Owned>(
  problem: CountedProblem<Item>,
  order: [Quantity<Item>],
  lines: [Line<Item>],
) {
  require problem.is_derivation(lines), has_no_repeats(lines), has_lines_for(lines, items_of(order))
  claim problem.balances(order, lines)

  prove every item: Item {
    problem.stock(order, lines, lines.size, item) == amount_ordered(order, item)
  } by {
    stock_meets_demand(problem, order, lines, lines.size, item)
  }

  prove every item: Item {
    every at, line in lines {
      problem.stock(order, lines, at, item)
        >= problem.true_amount(order, lines, at) * problem.amount_used(line, item)
    }
  } by {
    stock_meets_demand(problem, order, lines, at, item)
  }
}

// The cost of what the sources take from the first `count` lines, added up line by line.
spec fn cost_taken<Item: Key + Copy + Owned>(
  lines: [Line<Item>],
  sources: [Size],
  amounts: [Amount],
  count: Int,
) -> Int {
  claim if sources.is_empty() { result == 0 }
  decreases count

  line = lines.get(count - 1) else return 0
  cost_taken(lines, sources, amounts, count - 1)
    + amount_from(sources, amounts, count - 1) * line.cost
}

proof fn one_more_source<Item: Key + Copy + Owned>(
  lines: [Line<Item>],
  sources: [Size],
  amounts: [Amount],
  count: Int,
) {
  spec last = sources.size - 1

  require last >= 0, 0 <= count <= lines.size

  claim cost_taken(lines, sources, amounts, count)
    == cost_taken(lines, sources[..last], amounts, count)
      + if sources[last] < count {
        (amounts.get(last) else 1) * lines[sources[last]].cost
      } else {
        0
      }

  decreases count

  if count > 0 { one_more_source(lines, sources, amounts, count - 1) }
}

// Adding up by line gives the same as adding up by source.
proof fn takes_its_cost<Item: Key + Copy + Owned>(
  lines: [Line<Item>],
  sources: [Size],
  amounts: [Amount],
  count: Int,
) {
  require 0 <= count <= lines.size, every source in sources { source < count }
  claim cost_taken(lines, sources, amounts, count) == cost_of_amounts(:sum, lines, sources, amounts)
  decreases sources.size

  if sources.size > 0 {
    one_more_source(lines, sources, amounts, count)
    takes_its_cost(lines, sources[..sources.size - 1], amounts, count)
  }
}

// The cost of what's wanted of the first `count` lines, by the order and by the lines from `from`
// on.
spec fn worth<Item: Key + Copy + Owned>(
  problem: CountedProblem<Item>,
  order: [Quantity<Item>],
  lines: [Line<Item>],
  from: Int,
  count: Int,
) -> Int {
  decreases count

  line = lines.get(count - 1) else return 0
  worth(problem, order, lines, from, count - 1)
    + problem.demand(order, lines, from, line.item) * line.cost
}

proof fn worth_of_a_line<Item: Key + Copy + Owned>(
  problem: CountedProblem<Item>,
  order: [Quantity<Item>],
  lines: [Line<Item>],
  at: Int,
  count: Int,
) {
  spec amounts = problem.amounts_for(lines[at].step else 0)

  require 0 <= count <= at < lines.size, problem.follows(lines, at), has_no_repeats(lines)

  claim worth(problem, order, lines, at, count)
    == worth(problem, order, lines, at + 1, count)
      + problem.true_amount(order, lines, at) * cost_taken(lines, lines[at].sources, amounts, count)

  decreases count

  if count > 0 {
    worth_of_a_line(problem, order, lines, at, count - 1)

    prove problem.amount_used(lines[at], lines[count - 1].item)
      == amount_from(lines[at].sources, amounts, count - 1)
  }
}

proof fn worth_of_the_order<Item: Key + Copy + Owned>(
  problem: CountedProblem<Item>,
  order: [Quantity<Item>],
  roots: [Size],
  lines: [Line<Item>],
  count: Int,
) {
  require 0 <= count <= lines.size, has_no_repeats(lines)
  require roots.size == order.size, supplies(lines, roots, items_of(order))
  claim worth(problem, order, lines, lines.size, count)
    == cost_taken(lines, roots, amounts_of(order), count)
  decreases count

  if count > 0 { worth_of_the_order(problem, order, roots, lines, count - 1) }
}

// At each point, what I hold is worth what I've spent.
proof fn spending_is_worth<Item: Key + Copy + Owned>(
  problem: CountedProblem<Item>,
  order: [Quantity<Item>],
  lines: [Line<Item>],
  count: Int,
) {
  require problem.is_derivation(lines), problem.is_priced(lines), has_no_repeats(lines)
  require problem.measure is :sum, 0 <= count <= lines.size
  claim problem.spending(order, lines, count) == worth(problem, order, lines, count, count)
  decreases count

  if count > 0 {
    at = count - 1
    spending_is_worth(problem, order, lines, at)
    worth_of_a_line(problem, order, lines, at, at)
    takes_its_cost(lines, lines[at].sources, problem.amounts_for(lines[at].step else 0), at)
  }
}

pub proof fn spends_the_total<Item: Key + Copy + Owned>(
  problem: CountedProblem<Item>,
  order: [Quantity<Item>],
  roots: [Size],
  lines: [Line<Item>],
) {
  require problem.is_derivation(lines), problem.is_priced(lines), has_no_repeats(lines)
  require roots.size == order.size, supplies(lines, roots, items_of(order))
  claim if problem.measure is :sum {
    problem.spending(order, lines, lines.size)
      == cost_of_amounts(:sum, lines, roots, amounts_of(order))
  }

  if problem.measure is :sum {
    spending_is_worth(problem, order, lines, lines.size)
    worth_of_the_order(problem, order, roots, lines, lines.size)
    takes_its_cost(lines, roots, amounts_of(order), lines.size)
  }
}
