// Defines what a plan has to do for an order. The numbers here have no limit.
part of rules

// The plan's lines, without their amounts.
pub spec fn lines_of<Item: Key + Copy + Owned>(plan: Plan<Item>) -> [Line<Item>] {
  plan.lines.map(line => Line {
    item: line.item,
    cost: line.cost,
    step: line.step,
    sources: line.sources,
  })
}

pub spec fn items_of<Item: Key + Copy + Owned>(order: [Quantity<Item>]) -> [Item] {
  order.map(entry => entry.item)
}

pub spec fn amounts_of<Item: Key + Copy + Owned>(order: [Quantity<Item>]) -> [Amount] {
  order.map(entry => entry.amount)
}

// Adds up the amounts of each place where the item is listed.
pub spec fn amount_among<Item: Key + Copy + Owned>(
  items: [Item],
  amounts: [Amount],
  item: Item,
) -> Int {
  claim result >= 0
  claim (result > 0) == items.has(item)

  last = items.last() else return 0
  others = amount_among(items[..items.size - 1], amounts, item)
  if last == item { others + (amounts.get(items.size - 1) else 1) } else { others }
}

pub spec fn amount_ordered<Item: Key + Copy + Owned>(order: [Quantity<Item>], item: Item) -> Int {
  amount_among(items_of(order), amounts_of(order), item)
}

// How many of the item one run of the line's step uses up.
pub spec fn CountedProblem.amount_used(self, line: Line<Item>, item: Item) -> Int {
  claim result >= 0

  position = line.step else return 0
  step = @steps.get(position) else return 0
  amount_among(step.inputs, @amounts_for(position), item)
}

// What's ordered of the item, plus what the lines use up from position `from` on.
pub spec fn CountedProblem.demand(
  self,
  order: [Quantity<Item>],
  lines: [Line<Item>],
  from: Int,
  item: Item,
) -> Int {
  claim result >= 0
  decreases lines.size - from

  line = lines.get(from) else return amount_ordered(order, item)
  runs = @demand(order, lines, from + 1, line.item)
  @demand(order, lines, from + 1, item) + runs * @amount_used(line, item)
}

// What's ordered of the line's item, plus what the later lines use up.
pub spec fn CountedProblem.true_amount(
  self,
  order: [Quantity<Item>],
  lines: [Line<Item>],
  at: Int,
) -> Int {
  line = lines.get(at) else return 0
  @demand(order, lines, at + 1, line.item)
}

// Each line states its true amount, or says that it's too many to count just if it is.
pub spec fn CountedProblem.is_counted(self, order: [Quantity<Item>], plan: Plan<Item>) -> Bool {
  every at, line in plan.lines {
    match line.amount {
      :exactly(amount) =>
        amount == @true_amount(order, lines_of(plan), at) and amount < amount_limit
      :too_many => @true_amount(order, lines_of(plan), at) >= amount_limit
    }
  }
}

// How many of the item I hold after carrying out the first `count` lines, starting with nothing.
pub spec fn CountedProblem.stock(
  self,
  order: [Quantity<Item>],
  lines: [Line<Item>],
  count: Int,
  item: Item,
) -> Int {
  decreases count

  line = lines.get(count - 1) else return 0
  runs = @true_amount(order, lines, count - 1)
  left = @stock(order, lines, count - 1, item) - runs * @amount_used(line, item)
  if line.item == item { left + runs } else { left }
}

// I hold all that each line uses up before I start it, and I end with exactly the order.
pub spec fn CountedProblem.balances(self, order: [Quantity<Item>], lines: [Line<Item>]) -> Bool {
  opaque

  every item: Item {
    @stock(order, lines, lines.size, item) == amount_ordered(order, item)
      and every at, line in lines {
        @stock(order, lines, at, item) >= @true_amount(order, lines, at) * @amount_used(line, item)
      }
  }
}

// What I pay for the first `count` lines, if each run of a step costs just the step's own cost.
pub spec fn CountedProblem.spending(
  self,
  order: [Quantity<Item>],
  lines: [Line<Item>],
  count: Int,
) -> Int {
  decreases count

  line = lines.get(count - 1) else return 0
  earlier = @spending(order, lines, count - 1)
  position = line.step else return earlier
  earlier + @true_amount(order, lines, count - 1) * (@steps.get(position)?.cost else 0)
}

// What the item's first line says that it costs.
pub spec fn cost_in<Item: Key + Copy + Owned>(lines: [Line<Item>], item: Item) -> Int {
  at = lines.find_where(line => line.item == item) else return 0
  lines[at].cost
}

// Each ordered amount times its item's cost, summed, or else the dearest ordered item's cost.
pub spec fn total_of<Item: Key + Copy + Owned>(
  measure: Measure,
  lines: [Line<Item>],
  order: [Quantity<Item>],
) -> Int {
  last = order.last() else return 0
  others = total_of(measure, lines, order[..order.size - 1])
  match measure {
    :sum => others + last.amount * cost_in(lines, last.item)
    :max => max(others, cost_in(lines, last.item))
  }
}

// No derivation that has all of the ordered items comes to less than `cost`.
pub spec fn CountedProblem.totals_at_least(self, order: [Quantity<Item>], cost: Int) -> Bool {
  opaque

  every other: Candidate<Item> {
    if @is_derivation(other.lines)
        and @is_priced(other.lines)
        and has_lines_for(other.lines, items_of(order)) {
      total_of(@measure, other.lines, order) >= cost
    }
  }
}

// `items` has just the ordered items that can't be made, by where the order first lists each.
pub spec fn CountedProblem.lists_impossible(self, order: [Quantity<Item>], items: [Item]) -> Bool {
  (every item: Item {
    items.has(item) == (items_of(order).has(item) and not @can_make(item))
  }) and is_in_sequence(items, items_of(order))
}

// Each of the items is first listed before the next one is, so none is repeated.
pub spec fn is_in_sequence<Item: Key + Copy + Owned>(items: [Item], listed: [Item]) -> Bool {
  every at in 0..items.size {
    every earlier in 0..at {
      every i in 0..listed.size {
        if listed[i] == items[at] {
          any first in 0..i { listed[first] == items[earlier] }
        }
      }
    }
  }
}

// The plan is the cheapest way to fill the order, and all that it says is true.
pub spec fn CountedProblem.is_plan(self, order: [Quantity<Item>], plan: Plan<Item>) -> Bool {
  lines = lines_of(plan)

  // The lines keep a derivation's rules, and are just those that the order needs.
  @are_best(lines)
    and has_just_needed_lines(lines, items_of(order))
    // The amounts and the total are exact.
    and @is_counted(order, plan)
    and plan.cost == total_of(@measure, lines, order)
    and plan.cost < cost_limit
    // If I carry the plan out, I never run short, I'm left with my order, and I pay the total.
    and @balances(order, lines)
    and (@measure is :max or @spending(order, lines, plan.lines.size) == plan.cost)
    // No other way is cheaper.
    and @totals_at_least(order, plan.cost)
}

// What `plan` claims of an answer.
pub spec fn CountedProblem.is_order_answer(
  self,
  order: [Quantity<Item>],
  outcome: OrderOutcome<Item>,
) -> Bool {
  match outcome {
    :planned(plan) => @is_plan(order, plan)
    :blocked(blocked) =>
      @lists_impossible(order, blocked.items) and @explains(blocked.items, blocked.blockage)
  }
}
