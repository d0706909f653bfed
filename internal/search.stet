// Settles items from cheapest to dearest. This is Knuth's generalization of Dijkstra's algorithm.
//
// Each step waits for one input at a time. When it has them all, it offers to make its output, and
// the cheapest offer is taken next. No step costs less than its inputs, so no later offer can
// undercut one that was taken.
part search_proof

import ../cheapest { Amount, Cost, Line, Measure, Step, cost_limit }
import ../rules { Candidate, CountedProblem, cost_of_amounts, is_cheapest_first }
import ./lemmas { is_priced_to_limit, supplies }

// The items that are settled, cheapest first, and the position of each one's line. A cost of
// cost_limit stands for that much or more.
pub type Settled<Item: Key + Copy + Owned> {
  pub readonly lines: List<Line<Item>>,
  pub readonly positions: Map<Item, Size>,
}
  claim every at, line in @lines { @positions.get(line.item) == at }
  claim every item, at in @positions { at < @lines.size and @lines[at].item == item }

pub spec fn Settled.has_all(self, items: [Item]) -> Bool {
  every item in items { @positions.has(item) }
}

// Says how far each step has got.
type Agenda<Item: Key + Copy + Owned> {
  // For each step, the lines that supply its inputs, up to the first one that it's waiting for.
  sources: List<List<Size>>,

  // For each item that isn't settled, the steps that are waiting for it.
  waiting: Map<Item, List<Size>>,

  offers: Heap<Offer>,
}

type Offer { cost: Cost, step: Size }

fn is_better(a: Offer, b: Offer) -> Bool {
  a.cost < b.cost or (a.cost == b.cost and a.step < b.step)
}

// Settles items until every target is settled, or nothing more can be made.
pub fn run<Item: Key + Copy + Owned>(
  problem: CountedProblem<Item>,
  targets: [Item],
) -> Settled<Item> {
  claim problem.is_derivation(result.lines)
  claim is_priced_to_limit(problem, result.lines)
  claim are_cheapest(problem, result.lines), problem.breaks_ties_in_order(result.lines)
  claim problem.makes_nothing_in_hand(result.lines), is_cheapest_first(result.lines)
  claim every item: Item {
    if result.positions.has(item) { problem.can_make(item) }
  }

  claim result.has_all(targets) or every item: Item {
    if problem.can_make(item) { result.positions.has(item) }
  }

  claim result.has_all(targets) or every step in problem.steps {
    result.positions.has(step.output)
      or any input in step.inputs { not result.positions.has(input) }
  }

  var settled = Settled.at_start(problem.have)
  var agenda = Agenda.new(problem, settled)
  var reached = 0
  while reached < targets.size {
    invariant 0 <= reached <= targets.size, settled.has_all(targets[..reached])
    invariant problem.is_derivation(settled.lines)
    invariant is_priced_to_limit(problem, settled.lines)
    invariant agenda.is_sound(problem, settled.lines), agenda.is_best_first()
    invariant agenda.is_complete(problem, settled)
    invariant are_cheapest(problem, settled.lines), problem.breaks_ties_in_order(settled.lines)
    invariant problem.makes_nothing_in_hand(settled.lines), is_cheapest_first(settled.lines)
    invariant agenda.undercuts_nothing(problem, settled)
    invariant every item in problem.have { settled.positions.has(item) }
    decreases (
      problem.steps.count(step => not settled.positions.has(step.output)),
      agenda.offers.size,
      targets.size - reached,
    )

    if settled.positions.has(targets[reached]) {
      reached += 1
      continue
    }

    spec before = agenda
    offer = agenda.offers.pop(is_better) else {
      proof nothing_is_left(before, problem, settled)
      break
    }

    item = problem.steps[offer.step].output
    prove every step in 0..problem.steps.size {
      problem.steps[step].output == item and agenda.is_ready(problem, step)
        or agenda.tracks(problem, settled, step)
    } by {
      prove before.tracks(problem, settled, step)
    }

    if settled.positions.has(item) { continue }
    line = Line { item, cost: offer.cost, step: offer.step, sources: agenda.sources[offer.step] }
    proof nothing_is_cheaper(before, problem, settled, item, offer.cost)
    proof no_earlier_step_ties(before, problem, settled, item, offer)
    proof lemmas.one_more_line(problem, settled.lines, line)
    proof stays_sound(agenda, problem, settled.lines, line)
    spec earlier = settled
    spec added = line
    settled.add(line)
    prove every step in 0..problem.steps.size { agenda.tracks(problem, settled, step) } by {
      prove problem.steps[step].output == item and agenda.is_ready(problem, step)
        or agenda.tracks(problem, earlier, step)
    }

    agenda.wake(problem, settled, item)
    proof offers_only_rise(before, agenda, problem, earlier, settled, added)
  }

  proof all_can_be_made(problem, settled)
  settled
}

fn Settled.at_start(have: [Item]) -> Settled<Item> {
  claim every line in result.lines {
    line.cost == 0 and line.step is none and line.sources.is_empty() and have.has(line.item)
  }

  claim every item in have { result.positions.has(item) }

  var settled = Settled<Item> { lines: [], positions: Map() }
  for item in have {
    if not settled.positions.has(item) {
      settled.add(Line { item, cost: 0, step: none, sources: [] })
    }
  }

  settled
}

fn Settled.add(edit self, take line: Line<Item>) {
  proved require not @positions.has(line.item)
  claim @lines == old @lines + [old line]
  claim every item: Item {
    @positions.has(item) == (item == old line.item or (old @positions).has(item))
  }

  @positions[line.item] = @lines.size
  @lines.push(line)
}

fn Agenda.new(problem: CountedProblem<Item>, settled: Settled<Item>) -> Agenda<Item> {
  claim result.is_sound(problem, settled.lines), result.is_complete(problem, settled)
  claim result.is_best_first()

  var agenda = Agenda<Item> {
    sources: List.filled(problem.steps.size, List<Size>()),
    waiting: Map(),
    offers: Heap(),
  }

  for step in 0..problem.steps.size { agenda.advance(problem, settled, step) }
  agenda
}

// Moves on the steps that were waiting for an item that has just been settled.
fn Agenda.wake(edit self, problem: CountedProblem<Item>, settled: Settled<Item>, item: Item) {
  proved require @is_sound(problem, settled.lines)
  proved require every step in 0..problem.steps.size { @tracks(problem, settled, step) }
  proved require every other, _ in @waiting { other == item or not settled.positions.has(other) }
  claim @is_sound(problem, settled.lines), @is_complete(problem, settled)
  claim if (old self).is_best_first() { @is_best_first() }

  woken = @waiting.swap_remove(item) else return

  for at, step in woken {
    invariant every other in 0..problem.steps.size {
      @tracks(problem, settled, other) or any later in at..woken.size { woken[later] == other }
    }

    @advance(problem, settled, step)
  }
}

// Takes a step past its settled inputs. It then waits for the next one, or makes its offer.
fn Agenda.advance(edit self, problem: CountedProblem<Item>, settled: Settled<Item>, step: Size) {
  proved require step < problem.steps.size, @is_sound(problem, settled.lines)
  claim @is_sound(problem, settled.lines), @tracks(problem, settled, step)
  claim if (old self).is_best_first() { @is_best_first() }
  claim every other in 0..problem.steps.size {
    if (old self).tracks(problem, settled, other) { @tracks(problem, settled, other) }
  }

  claim every item: Item {
    if @waiting.has(item) and settled.positions.has(item) { (old @waiting).has(item) }
  }

  if gather(edit @sources[step], problem.steps[step].inputs, settled) is some(lacking) {
    @waiting.get_or_insert(problem.steps[step].inputs[lacking], []).push(step)
  } else {
    amounts = step_amounts(problem, step)
    cost = price(problem.steps[step].cost, @sources[step], amounts, settled.lines, problem.measure)
    @offers.push(Offer { cost, step }, is_better)
  }
}

// This repeats `amounts_for`, since a `proved require` has to stay clear of ordinary code
// (README.md, "Changing the package").
pub fn step_amounts<Item: Key + Copy + Owned>(
  problem: CountedProblem<Item>,
  step: Size,
) -> [Amount] {
  claim result == problem.amounts_for(step)

  if step < problem.amounts.size { problem.amounts[step] } else { [] }
}

// Finds the lines for as many more inputs as it can, and returns the position of the first input
// that isn't settled.
fn gather<Item: Key + Copy + Owned>(
  edit sources: List<Size>,
  inputs: [Item],
  settled: Settled<Item>,
) -> Size? {
  proved require supplies(settled.lines, sources, inputs)
  claim supplies(settled.lines, sources, inputs)
  claim if old sources.size == inputs.size { sources == old sources }
  claim if result is some(at) {
    at == sources.size and at < inputs.size and not settled.positions.has(inputs[at])
  } else {
    sources.size == inputs.size
  }

  while sources.size < inputs.size {
    position = settled.positions.get(inputs[sources.size]) else return sources.size
    sources.push(position)
  }

  none
}

// The sums stop at cost_limit, so that an item that's too dear to count is still known to be within
// reach, and doesn't spoil the search for a cheaper one.
pub fn price<Item: Key + Copy + Owned>(
  own: Cost,
  sources: [Size],
  amounts: [Amount],
  lines: [Line<Item>],
  measure: Measure,
) -> Cost {
  proved require every source in sources { source < lines.size }
  claim result == min(own + cost_of_amounts(measure, lines, sources, amounts), cost_limit)

  var combined: Cost = 0
  for i, source in sources {
    combined = match measure {
      :sum => combined.saturating_add(lines[source].cost.saturating_mul(amounts.get(i) else 1))
      :max => max(combined, lines[source].cost)
    }
  }

  own.saturating_add(combined)
}
