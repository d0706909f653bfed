// Defines what a derivation is and what it costs, in the terms that the package's claims use.

pub module

part order_rules, plain_rules, way_rules

import ./cheapest {
  Amount, Blockage, BlockedStep, CountedStep, Derivation, Line, Measure, OrderOutcome, Outcome,
  Plan, Quantity, Step, Way, WayOutcome, amount_limit, cost_limit,
}

// What a call is given, apart from its target or its order. The amounts are in a list beside the
// steps, so that one search and one set of terms serve both kinds of step, and `find` can lend its
// plain steps without copying them.
pub data CountedProblem<Item: Key + Copy + Owned> {
  steps: [Step<Item>],
  have: [Item],
  measure: Measure,

  // For each step, the amount of each of its inputs. Plain steps have none, and need one of each.
  amounts: [List<Amount>],
}

// The problem that a call with counted steps is asked. Only claims can use this. A problem borrows
// its lists, so code has to put one together in the function that owns them.
pub spec fn CountedProblem.of(
  steps: [CountedStep<Item>],
  have: [Item],
  measure: Measure,
) -> CountedProblem<Item> {
  CountedProblem { steps: plain_steps(steps), have, measure, amounts: input_amounts(steps) }
}

pub spec fn CountedProblem.amounts_for(self, step: Int) -> [Amount] { @amounts.get(step) else [] }

// A CountedProblem holds counted steps as these two lists.
pub fn plain_steps<Item: Key + Copy + Owned>(steps: [CountedStep<Item>]) -> List<Step<Item>> {
  claim result.size == steps.size and every at, step in steps {
    result[at].output == step.output
      and result[at].cost == step.cost
      and result[at].inputs.size == step.inputs.size
      and every i, input in step.inputs { result[at].inputs[i] == input.item }
  }

  steps.map(step => Step {
    inputs: step.inputs.map(input => input.item),
    output: step.output,
    cost: step.cost,
  })
}

pub fn input_amounts<Item: Key + Copy + Owned>(steps: [CountedStep<Item>]) -> List<List<Amount>> {
  claim result.size == steps.size and every at, step in steps {
    result[at].size == step.inputs.size
      and every i, input in step.inputs { result[at][i] == input.amount }
  }

  steps.map(step => step.inputs.map(input => input.amount))
}

// Each line is an item in hand, or a step whose inputs all come from earlier lines. An item may
// have several lines, so any tree of steps can be written this way.
pub spec fn CountedProblem.is_derivation(self, lines: [Line<Item>]) -> Bool {
  every at in 0..lines.size { @follows(lines, at) }
}

pub spec fn CountedProblem.follows(self, lines: [Line<Item>], at: Int) -> Bool {
  line = lines.get(at) else return false
  position = line.step else return @have.has(line.item) and line.sources.is_empty()
  step = @steps.get(position) else return false
  step.output == line.item
    and line.sources.size == step.inputs.size
    and every i, source in line.sources { source < at and lines[source].item == step.inputs[i] }
}

// Each line states its true cost.
pub spec fn CountedProblem.is_priced(self, lines: [Line<Item>]) -> Bool {
  every line in lines { line.cost == @true_cost(lines, line) }
}

// An item in hand is free, and any other costs what its step and its inputs do.
pub spec fn CountedProblem.true_cost(self, lines: [Line<Item>], line: Line<Item>) -> Int {
  position = line.step else return 0
  (@steps.get(position)?.cost else 0)
    + cost_of_amounts(@measure, lines, line.sources, @amounts_for(position))
}

// A source that's named twice, or has an amount of two, is added twice.
pub spec fn cost_of_amounts<Item: Owned>(
  measure: Measure,
  lines: [Line<Item>],
  sources: [Size],
  amounts: [Amount],
) -> Int {
  claim result >= 0

  last = sources.last() else return 0
  others = cost_of_amounts(measure, lines, sources[..sources.size - 1], amounts)
  cost: Int = lines.get(last)?.cost else 0
  match measure {
    :sum => others + (amounts.get(sources.size - 1) else 1) * cost
    :max => max(others, cost)
  }
}

// Stands for lines of any length, even more than a program could hold.
pub spec data Candidate<Item: Owned> { lines: [Line<Item>] }

// Some derivation has the item, whatever it costs.
pub spec fn CountedProblem.can_make(self, item: Item) -> Bool {
  opaque

  any other: Candidate<Item> {
    @is_derivation(other.lines) and other.lines.any(line => line.item == item)
  }
}

// No derivation has the item for less than `cost`.
pub spec fn CountedProblem.costs_at_least(self, item: Item, cost: Int) -> Bool {
  opaque

  every other: Candidate<Item> {
    if @is_derivation(other.lines) and @is_priced(other.lines) {
      every line in other.lines {
        if line.item == item { line.cost >= cost }
      }
    }
  }
}

// No step that's listed before `taken` can make the item as cheaply, in any derivation,
// unless that step may lose a tie.
pub spec fn CountedProblem.wins_ties(self, item: Item, cost: Int, taken: Int) -> Bool {
  opaque

  every other: Candidate<Item> {
    if @is_derivation(other.lines) and @is_priced(other.lines) {
      every rival in other.lines {
        if rival.item == item and rival.step is some(position) and position < taken {
          rival.cost > cost or @may_lose_tie(other.lines, rival)
        }
      }
    }
  }
}

// The line's step is free, and has to wait for an input that costs as much as its output.
pub spec fn CountedProblem.may_lose_tie(self, lines: [Line<Item>], line: Line<Item>) -> Bool {
  position = line.step else return false
  @steps.get(position)?.cost == 0 and any source in line.sources {
    lines.get(source) is some(input) and input.cost == line.cost and not @have.has(input.item)
  }
}

pub spec fn CountedProblem.breaks_ties_in_order(self, lines: [Line<Item>]) -> Bool {
  every line in lines {
    if line.step is some(taken) { @wins_ties(line.item, line.cost, taken) }
  }
}

// No item has two lines. Since inputs come from earlier lines, none is then derived from itself.
pub spec fn has_no_repeats<Item: Key + Copy + Owned>(lines: [Line<Item>]) -> Bool {
  every at in 0..lines.size {
    every earlier in 0..at { lines[earlier].item != lines[at].item }
  }
}

// Each line but the last supplies a later one.
pub spec fn has_no_spare_lines<Item: Key + Copy + Owned>(lines: [Line<Item>]) -> Bool {
  every at in 0..lines.size - 1 {
    any later in at + 1..lines.size { lines[later].sources.any(source => source == at) }
  }
}

pub spec fn has_lines_for<Item: Key + Copy + Owned>(lines: [Line<Item>], targets: [Item]) -> Bool {
  every target in targets { lines.any(line => line.item == target) }
}

// Each target has a line, and each other line supplies a later one.
pub spec fn has_just_needed_lines<Item: Key + Copy + Owned>(
  lines: [Line<Item>],
  targets: [Item],
) -> Bool {
  has_lines_for(lines, targets) and every at in 0..lines.size {
    targets.has(lines[at].item)
      or any later in at + 1..lines.size { lines[later].sources.any(source => source == at) }
  }
}

// No step is taken for an item that's in hand.
pub spec fn CountedProblem.makes_nothing_in_hand(self, lines: [Line<Item>]) -> Bool {
  every line in lines { line.step is none or not @have.has(line.item) }
}

pub spec fn is_cheapest_first<Item: Key + Copy + Owned>(lines: [Line<Item>]) -> Bool {
  every at in 0..lines.size {
    every earlier in 0..at { lines[earlier].cost <= lines[at].cost }
  }
}

// The step lacks something, and `missing` has just those of its inputs that can't be made.
pub spec fn CountedProblem.is_blocked(self, blocked: BlockedStep<Item>) -> Bool {
  step = @steps.get(blocked.step) else return false
  blocked.missing.size > 0 and every item: Item {
    blocked.missing.has(item) == (step.inputs.has(item) and not @can_make(item))
  }
}

// The item is a target, or one of the first `count` blocked steps lacks it.
pub spec fn is_wanted_for<Item: Key + Copy + Owned>(
  item: Item,
  targets: [Item],
  blocked: [BlockedStep<Item>],
  count: Int,
) -> Bool {
  targets.has(item) or any at in 0..min(count, blocked.size) { blocked[at].missing.has(item) }
}

// Each blocked step makes a target or what an earlier one lacks, and no such step is left out.
pub spec fn CountedProblem.traces_back(
  self,
  targets: [Item],
  blocked: [BlockedStep<Item>],
) -> Bool {
  (every at in 0..blocked.size {
    @steps.get(blocked[at].step) is some(step) and is_wanted_for(step.output, targets, blocked, at)
  })
    and every position, step in @steps {
      if is_wanted_for(step.output, targets, blocked, blocked.size) {
        any listed in blocked { listed.step == position }
      }
    }
}

// The dead ends are the wanted items that no step makes.
pub spec fn CountedProblem.has_dead_ends(self, targets: [Item], blockage: Blockage<Item>) -> Bool {
  every item: Item {
    blockage.dead_ends.has(item)
      == (is_wanted_for(item, targets, blockage.steps, blockage.steps.size)
        and every step in @steps { step.output != item })
  }
}

// No step, no missing input of one step, and no dead end is listed twice.
pub spec fn lists_each_once<Item: Key + Copy + Owned>(blockage: Blockage<Item>) -> Bool {
  blockage.steps.all_distinct(blocked => blocked.step)
    and (every blocked in blockage.steps { blocked.missing.all_distinct(item => item) })
    and blockage.dead_ends.all_distinct(item => item)
}

// A chain of at most `distance` blocked steps leads from a target to the item.
pub spec fn CountedProblem.is_within(
  self,
  targets: [Item],
  blocked: [BlockedStep<Item>],
  distance: Int,
  item: Item,
) -> Bool {
  decreases distance

  if targets.has(item) { return true }
  if distance <= 0 { return false }
  any listed in blocked {
    listed.missing.has(item)
      and @steps.get(listed.step) is some(step)
      and @is_within(targets, blocked, distance - 1, step.output)
  }
}

// `item` is at least as near the targets as `other` is, counting from whichever is closest.
pub spec fn CountedProblem.is_as_near(
  self,
  targets: [Item],
  blocked: [BlockedStep<Item>],
  item: Item,
  other: Item,
) -> Bool {
  opaque

  every distance: Size {
    if @is_within(targets, blocked, distance, other) {
      @is_within(targets, blocked, distance, item)
    }
  }
}

// The steps, by their outputs, and the dead ends are each listed nearest the targets first.
pub spec fn CountedProblem.is_nearest_first(
  self,
  targets: [Item],
  blockage: Blockage<Item>,
) -> Bool {
  (every at in 0..blockage.steps.size {
    every earlier in 0..at {
      @steps.get(blockage.steps[earlier].step) is some(first)
        and @steps.get(blockage.steps[at].step) is some(second)
        and @is_as_near(targets, blockage.steps, first.output, second.output)
    }
  })
    and every at in 0..blockage.dead_ends.size {
      every earlier in 0..at {
        @is_as_near(targets, blockage.steps, blockage.dead_ends[earlier], blockage.dead_ends[at])
      }
    }
}

// The lines can be followed, repeat no item, and get each one in the cheapest way.
pub spec fn CountedProblem.are_best(self, lines: [Line<Item>]) -> Bool {
  @is_derivation(lines)
    and @is_priced(lines)
    and has_no_repeats(lines)
    and @makes_nothing_in_hand(lines)
    and is_cheapest_first(lines)
    and @breaks_ties_in_order(lines)
    and every line in lines { @costs_at_least(line.item, line.cost) }
}

// The blockage has just what's in the targets' way, once each and nearest first.
pub spec fn CountedProblem.explains(self, targets: [Item], blockage: Blockage<Item>) -> Bool {
  (every blocked in blockage.steps { @is_blocked(blocked) })
    and @traces_back(targets, blockage.steps)
    and @has_dead_ends(targets, blockage)
    and lists_each_once(blockage)
    and @is_nearest_first(targets, blockage)
}

// What `find` and `find_counted` claim of an answer. It's a cheapest derivation that ends with the
// target and has no spare line, or else a blockage that explains the target.
pub spec fn CountedProblem.is_answer(self, target: Item, outcome: Outcome<Item>) -> Bool {
  match outcome {
    :made(derivation) => @are_best(derivation.lines)
      and has_no_spare_lines(derivation.lines)
      and derivation.lines.last() is some(last)
      and last.item == target
      and last.cost == derivation.cost
      and derivation.cost < cost_limit
    :blocked(blockage) => @explains([target], blockage)
  }
}
