// The search's invariants, and why they make its answers complete and cheapest.
part of search

spec fn Agenda.is_fair(
  self,
  problem: CountedProblem<Item>,
  lines: [Line<Item>],
  offer: Offer,
) -> Bool {
  step = problem.steps.get(offer.step) else return false
  sources = @sources.get(offer.step) else return false
  inputs = cost_of_amounts(problem.measure, lines, sources, problem.amounts_for(offer.step))
  sources.size == step.inputs.size and offer.cost == min(step.cost + inputs, cost_limit)
}

// All that the agenda says is true.
spec fn Agenda.is_sound(self, problem: CountedProblem<Item>, lines: [Line<Item>]) -> Bool {
  @sources.size == problem.steps.size
    and (every step in 0..problem.steps.size {
      supplies(lines, @sources[step], problem.steps[step].inputs)
    })
    and (every _, waiters in @waiting {
      every step in waiters { step < problem.steps.size }
    })
    and (every offer in @offers.items() { @is_fair(problem, lines, offer) })
}

// This calls `is_better`, which is ordinary code, so it can't be part of `is_sound` or of any other
// `proved require` (README.md, "Changing the package").
spec fn Agenda.is_best_first(self) -> Bool { is_heap(@offers.items(), is_better) }

proof fn stays_sound<Item: Key + Copy + Owned>(
  agenda: Agenda<Item>,
  problem: CountedProblem<Item>,
  lines: [Line<Item>],
  line: Line<Item>,
) {
  require agenda.is_sound(problem, lines)
  claim agenda.is_sound(problem, lines + [line])
}

spec fn Agenda.is_ready(self, problem: CountedProblem<Item>, step: Int) -> Bool {
  @sources.get(step) is some(sources) and problem.steps.get(step)?.inputs.size == sources.size
}

// The step isn't forgotten: it's waiting for its next input, or it's on offer, or its output is
// settled.
spec fn Agenda.tracks(
  self,
  problem: CountedProblem<Item>,
  settled: Settled<Item>,
  step: Int,
) -> Bool {
  if not (0 <= step < problem.steps.size and step < @sources.size) { return false }
  if problem.steps[step].inputs.get(@sources[step].size) is some(input) {
    @waiting.get(input) is some(waiters) and any waiter in waiters { waiter == step }
  } else {
    settled.positions.has(problem.steps[step].output)
      or any offer in @offers.items() { offer.step == step }
  }
}

// No step is forgotten, and none waits for an item that's already settled.
spec fn Agenda.is_complete(self, problem: CountedProblem<Item>, settled: Settled<Item>) -> Bool {
  (every step in 0..problem.steps.size { @tracks(problem, settled, step) })
    and every item: Item { not (@waiting.has(item) and settled.positions.has(item)) }
}

proof fn all_can_be_made<Item: Key + Copy + Owned>(
  problem: CountedProblem<Item>,
  settled: Settled<Item>,
) {
  require problem.is_derivation(settled.lines)
  claim every item: Item {
    if settled.positions.has(item) { problem.can_make(item) }
  }
}

// Once the offers have run out, all that can be made is settled.
proof fn nothing_is_left<Item: Key + Copy + Owned>(
  agenda: Agenda<Item>,
  problem: CountedProblem<Item>,
  settled: Settled<Item>,
) {
  require agenda.is_complete(problem, settled), agenda.offers.items().size == 0
  require every item in problem.have { settled.positions.has(item) }
  claim every item: Item {
    if problem.can_make(item) { settled.positions.has(item) }
  }

  claim every step in problem.steps {
    settled.positions.has(step.output)
      or any input in step.inputs { not settled.positions.has(input) }
  }

  prove every other: Candidate<Item> {
    every at in 0..other.lines.size {
      if problem.is_derivation(other.lines) { settled.positions.has(other.lines[at].item) }
    }
  } by {
    line_is_settled(agenda, problem, settled, other.lines, at)
  }
}

proof fn line_is_settled<Item: Key + Copy + Owned>(
  agenda: Agenda<Item>,
  problem: CountedProblem<Item>,
  settled: Settled<Item>,
  other: [Line<Item>],
  at: Int,
) {
  require agenda.is_complete(problem, settled), agenda.offers.items().size == 0
  require every item in problem.have { settled.positions.has(item) }
  require problem.is_derivation(other), 0 <= at < other.size
  claim settled.positions.has(other[at].item)
  decreases at

  if other[at].step is some(step) {
    if other[at].sources.get(agenda.sources[step].size) is some(source) {
      line_is_settled(agenda, problem, settled, other, source)
    }
  }
}

pub spec fn are_cheapest<Item: Key + Copy + Owned>(
  problem: CountedProblem<Item>,
  lines: [Line<Item>],
) -> Bool {
  every line in lines { problem.costs_at_least(line.item, line.cost) }
}

// An item that isn't settled can't be made for less than the best offer.
proof fn nothing_is_cheaper<Item: Key + Copy + Owned>(
  agenda: Agenda<Item>,
  problem: CountedProblem<Item>,
  settled: Settled<Item>,
  item: Item,
  best: Cost,
) {
  require agenda.is_sound(problem, settled.lines), agenda.is_complete(problem, settled)
  require every given in problem.have { settled.positions.has(given) }
  require are_cheapest(problem, settled.lines)
  require every offer in agenda.offers.items() { offer.cost >= best }
  require not settled.positions.has(item)
  claim problem.costs_at_least(item, best)

  prove every other: Candidate<Item> {
    every at in 0..other.lines.size {
      if problem.is_derivation(other.lines)
          and problem.is_priced(other.lines)
          and other.lines[at].item == item {
        other.lines[at].cost >= best
      }
    }
  } by {
    line_is_no_cheaper(agenda, problem, settled, best, other.lines, at)
  }
}

proof fn line_is_no_cheaper<Item: Key + Copy + Owned>(
  agenda: Agenda<Item>,
  problem: CountedProblem<Item>,
  settled: Settled<Item>,
  best: Cost,
  other: [Line<Item>],
  at: Int,
) {
  require agenda.is_sound(problem, settled.lines), agenda.is_complete(problem, settled)
  require every given in problem.have { settled.positions.has(given) }
  require are_cheapest(problem, settled.lines)
  require every offer in agenda.offers.items() { offer.cost >= best }
  require problem.is_derivation(other), problem.is_priced(other)
  require 0 <= at < other.size, not settled.positions.has(other[at].item)
  claim other[at].cost >= best
  decreases at

  if other[at].step is some(step) {
    found = agenda.sources[step]
    amounts = problem.amounts_for(step)
    if other[at].sources.get(found.size) is some(source) {
      // The step is waiting for an input that isn't settled either, and costs at least what that
      // does.
      line_is_no_cheaper(agenda, problem, settled, best, other, source)
      lemmas.costs_at_least_each_input(problem.measure, other, other[at].sources, amounts)
    } else {
      // The step is on offer, at the price of the cheapest inputs that there are.
      prove supplies(settled.lines, found, problem.steps[step].inputs)

      lemmas.cheaper_inputs(
        problem.measure,
        settled.lines,
        found,
        other,
        other[at].sources,
        amounts,
      )
    }
  }
}

// A step that's listed before the best offer's is either on offer for more, or still waiting for an
// input that costs at least as much.
proof fn no_earlier_step_ties<Item: Key + Copy + Owned>(
  agenda: Agenda<Item>,
  problem: CountedProblem<Item>,
  settled: Settled<Item>,
  item: Item,
  best: Offer,
) {
  require agenda.is_sound(problem, settled.lines), agenda.is_complete(problem, settled)
  require every given in problem.have { settled.positions.has(given) }
  require are_cheapest(problem, settled.lines)
  require every offer in agenda.offers.items() {
    offer.cost > best.cost or (offer.cost == best.cost and offer.step >= best.step)
  }

  require not settled.positions.has(item)
  claim problem.wins_ties(item, best.cost, best.step)

  prove every other: Candidate<Item> {
    every at in 0..other.lines.size {
      if problem.is_derivation(other.lines)
          and problem.is_priced(other.lines)
          and other.lines[at].item == item
          and other.lines[at].step is some(position)
          and position < best.step {
        other.lines[at].cost > best.cost or problem.may_lose_tie(other.lines, other.lines[at])
      }
    }
  } by {
    rival = other.lines[at]
    step = rival.step else 0
    found = agenda.sources[step]
    amounts = problem.amounts_for(step)
    if rival.sources.get(found.size) is some(source) {
      // The rival costs its own step more than this input does, so it only ties if it's free.
      line_is_no_cheaper(agenda, problem, settled, best.cost, other.lines, source)
      lemmas.costs_at_least_each_input(problem.measure, other.lines, rival.sources, amounts)
    } else {
      lemmas.cheaper_inputs(
        problem.measure, settled.lines, found, other.lines, rival.sources, amounts,
      )
    }
  }
}

// No offer that could still be taken is cheaper than a settled line.
spec fn Agenda.undercuts_nothing(
  self,
  problem: CountedProblem<Item>,
  settled: Settled<Item>,
) -> Bool {
  every offer in @offers.items() {
    if problem.steps.get(offer.step) is some(step) and not settled.positions.has(step.output) {
      every line in settled.lines { line.cost <= offer.cost }
    }
  }
}

// Once the best offer has become a line, no other undercuts it, even one that the line gave rise
// to.
proof fn offers_only_rise<Item: Key + Copy + Owned>(
  before: Agenda<Item>,
  after: Agenda<Item>,
  problem: CountedProblem<Item>,
  earlier: Settled<Item>,
  settled: Settled<Item>,
  line: Line<Item>,
) {
  require before.is_sound(problem, earlier.lines), before.is_complete(problem, earlier)
  require every offer in before.offers.items() { offer.cost >= line.cost }
  require every other in earlier.lines { other.cost <= line.cost }
  require settled.lines == earlier.lines + [line], after.is_sound(problem, settled.lines)
  claim after.undercuts_nothing(problem, settled)

  prove every offer in after.offers.items() {
    if not settled.positions.has(problem.steps[offer.step].output) { offer.cost >= line.cost }
  } by {
    found = before.sources[offer.step]
    sources = after.sources[offer.step]
    amounts = problem.amounts_for(offer.step)
    if found.size < sources.size {
      // The step was waiting for the new line, and costs at least what that does.
      prove sources[found.size] == earlier.lines.size
      lemmas.costs_at_least_each_input(problem.measure, settled.lines, sources, amounts)
    } else {
      // The step was already on offer, at the same price.
      prove not earlier.positions.has(problem.steps[offer.step].output)
      lemmas.cheaper_inputs(problem.measure, earlier.lines, found, settled.lines, sources, amounts)
    }
  }
}
