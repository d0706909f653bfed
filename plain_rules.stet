// The problem that `find` is asked, and the terms of rules.stet for plain steps and one target.
part of rules

// What `find` is given, apart from its target. A new field would break importers' proofs about it.
pub data Problem<Item: Key + Copy + Owned> { steps: [Step<Item>], have: [Item], measure: Measure }

pub spec fn Problem.counted(self) -> CountedProblem<Item> {
  CountedProblem { steps: @steps, have: @have, measure: @measure, amounts: [] }
}

// The package uses none of the terms from here on. They're only for importers' own claims and
// proofs, which would break if one were removed or renamed.

pub spec fn cost_of_inputs<Item: Owned>(
  measure: Measure,
  lines: [Line<Item>],
  sources: [Size],
) -> Int {
  claim result >= 0

  cost_of_amounts(measure, lines, sources, [])
}

pub spec fn is_wanted<Item: Key + Copy + Owned>(
  item: Item,
  target: Item,
  blocked: [BlockedStep<Item>],
  count: Int,
) -> Bool {
  is_wanted_for(item, [target], blocked, count)
}

pub spec fn Problem.is_derivation(self, lines: [Line<Item>]) -> Bool {
  @counted().is_derivation(lines)
}

pub spec fn Problem.follows(self, lines: [Line<Item>], at: Int) -> Bool {
  @counted().follows(lines, at)
}

pub spec fn Problem.is_priced(self, lines: [Line<Item>]) -> Bool { @counted().is_priced(lines) }

pub spec fn Problem.true_cost(self, lines: [Line<Item>], line: Line<Item>) -> Int {
  @counted().true_cost(lines, line)
}

pub spec fn Problem.can_make(self, item: Item) -> Bool { @counted().can_make(item) }

pub spec fn Problem.costs_at_least(self, item: Item, cost: Int) -> Bool {
  @counted().costs_at_least(item, cost)
}

pub spec fn Problem.wins_ties(self, item: Item, cost: Int, taken: Int) -> Bool {
  @counted().wins_ties(item, cost, taken)
}

pub spec fn Problem.may_lose_tie(self, lines: [Line<Item>], line: Line<Item>) -> Bool {
  @counted().may_lose_tie(lines, line)
}

pub spec fn Problem.breaks_ties_in_order(self, lines: [Line<Item>]) -> Bool {
  @counted().breaks_ties_in_order(lines)
}

pub spec fn Problem.makes_nothing_in_hand(self, lines: [Line<Item>]) -> Bool {
  @counted().makes_nothing_in_hand(lines)
}

pub spec fn Problem.is_blocked(self, blocked: BlockedStep<Item>) -> Bool {
  @counted().is_blocked(blocked)
}

pub spec fn Problem.traces_back(self, target: Item, blocked: [BlockedStep<Item>]) -> Bool {
  @counted().traces_back([target], blocked)
}

pub spec fn Problem.has_dead_ends(self, target: Item, blockage: Blockage<Item>) -> Bool {
  @counted().has_dead_ends([target], blockage)
}

pub spec fn Problem.is_within(
  self,
  target: Item,
  blocked: [BlockedStep<Item>],
  distance: Int,
  item: Item,
) -> Bool {
  @counted().is_within([target], blocked, distance, item)
}

pub spec fn Problem.is_as_near(
  self,
  target: Item,
  blocked: [BlockedStep<Item>],
  item: Item,
  other: Item,
) -> Bool {
  @counted().is_as_near([target], blocked, item, other)
}

pub spec fn Problem.is_nearest_first(self, target: Item, blockage: Blockage<Item>) -> Bool {
  @counted().is_nearest_first([target], blockage)
}
