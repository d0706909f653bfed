// Defines what a comparison has to say about each step that makes its target.
part of rules

// The lines are a derivation whose last line takes the step, and no earlier line has that item.
pub spec fn CountedProblem.ends_with(self, lines: [Line<Item>], step: Size) -> Bool {
  last = lines.last() else return false
  @is_derivation(lines)
    and last.step == step
    and every at in 0..lines.size - 1 { lines[at].item != last.item }
}

// Some derivation ends with the step, whatever it costs.
pub spec fn CountedProblem.can_use(self, step: Size) -> Bool {
  opaque

  any other: Candidate<Item> { @ends_with(other.lines, step) }
}

// No derivation that ends with the step costs less than `cost`.
pub spec fn CountedProblem.way_costs_at_least(self, step: Size, cost: Int) -> Bool {
  opaque

  every other: Candidate<Item> {
    if @ends_with(other.lines, step) and @is_priced(other.lines) {
      other.lines.last() is some(last) and last.cost >= cost
    }
  }
}

// The derivation ends with the step, has the same form as `find`'s, and states its true cost.
pub spec fn CountedProblem.is_way(self, step: Size, derivation: Derivation<Item>) -> Bool {
  lines = derivation.lines
  last = lines.last() else return false
  @ends_with(lines, step)
    and @is_priced(lines)
    and has_no_repeats(lines)
    and has_no_spare_lines(lines)
    and is_cheapest_first(lines)
    and @makes_nothing_in_hand(lines[..lines.size - 1])
    and last.cost == derivation.cost
    and derivation.cost < cost_limit
}

// The step comes with its cheapest derivation, or with the mark that it deserves.
pub spec fn CountedProblem.is_outcome_of(self, step: Size, outcome: WayOutcome<Item>) -> Bool {
  match outcome {
    :made(derivation) => @is_way(step, derivation) and @way_costs_at_least(step, derivation.cost)
    :too_costly => @can_use(step) and @way_costs_at_least(step, cost_limit)
    :unusable => not @can_use(step)
  }
}

// Each step that makes the target has exactly one entry, and no other step has any.
pub spec fn CountedProblem.lists_each_way(self, target: Item, ways: [Way<Item>]) -> Bool {
  ways.all_distinct(way => way.step)
    and (every way in ways { @steps.get(way.step) is some(step) and step.output == target })
    and every position, step in @steps {
      if step.output == target {
        any way in ways { way.step == position }
      }
    }
}

// Derivations come before marks, and cheaper ones first. Otherwise the list's order decides.
pub spec fn ranks_before<Item: Key + Copy + Owned>(way: Way<Item>, other: Way<Item>) -> Bool {
  :made(made) = way.outcome else return other.outcome is not :made(_) and way.step < other.step
  :made(rival) = other.outcome else return true
  made.cost < rival.cost or (made.cost == rival.cost and way.step < other.step)
}

pub spec fn is_ranked<Item: Key + Copy + Owned>(ways: [Way<Item>]) -> Bool {
  every at in 0..ways.size {
    every earlier in 0..at { ranks_before(ways[earlier], ways[at]) }
  }
}
