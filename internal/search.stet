// Settles items from cheapest to dearest. This is Knuth's generalization of Dijkstra's algorithm.
//
// Each step waits for one input at a time. When it has them all, it offers to make its output, and
// the cheapest offer is taken next. No step costs less than its inputs, so no later offer can
// undercut one that was taken.
import ../cheapest { Cost, Line, Measure, Step, cost_limit }
import ../rules { can_be_made, costs_at_least, is_priced, follows, cost_of_inputs, is_derivation }
import ./lemmas { is_priced_to_limit }

// The items that are settled, cheapest first, and the position of each one's line. A cost of
// cost_limit stands for that much or more.
pub type Settled<Item: Key + Copy + Owned> {
  pub readonly lines: List<Line<Item>>,
  pub readonly positions: Map<Item, Size>,
}
  claim every at, line in @lines { @positions.get(line.item) == at }
  claim every item, at in @positions { at < @lines.size and @lines[at].item == item }

// Says how far each step has got.
type Agenda<Item: Key + Copy + Owned> {
  // For each step, the lines that supply its inputs, up to the first one that it's waiting for.
  sources: List<List<Size>>,

  // For each item that isn't settled, the steps that are waiting for it.
  waiting: Map<Item, List<Size>>,

  offers: Heap<Offer>,
}

type Offer { cost: Cost, step: Size }

fn is_better(a: Offer, b: Offer) -> Bool {
  a.cost < b.cost or (a.cost == b.cost and a.step < b.step)
}

// Settles items until the target is settled, or nothing more can be made.
pub fn run<Item: Key + Copy + Owned>(
  steps: [Step<Item>],
  have: [Item],
  target: Item,
  measure: Measure,
) -> Settled<Item> {
  claim is_derivation(steps, have, result.lines)
  claim is_priced_to_limit(steps, measure, result.lines)
  claim are_cheapest(steps, have, measure, result.lines)
  claim every item: Item {
    if result.positions.has(item) { can_be_made(steps, have, item) }
  }

  claim result.positions.has(target) or every item: Item {
    if can_be_made(steps, have, item) { result.positions.has(item) }
  }

  var settled = Settled.at_start(have)
  var agenda = Agenda.new(steps, measure, settled)
  while not settled.positions.has(target) {
    invariant is_derivation(steps, have, settled.lines)
    invariant is_priced_to_limit(steps, measure, settled.lines)
    invariant agenda.is_sound(steps, measure, settled.lines)
    invariant agenda.is_complete(steps, settled)
    invariant are_cheapest(steps, have, measure, settled.lines)
    invariant every item in have { settled.positions.has(item) }

    spec before = agenda
    offer = agenda.take_offer() else {
      proof nothing_is_left(before, steps, have, measure, settled)
      break
    }

    item = steps[offer.step].output
    prove every step in 0..steps.size {
      steps[step].output == item and agenda.is_ready(steps, step)
        or agenda.tracks(steps, settled, step)
    } by {
      prove before.tracks(steps, settled, step)
    }

    if settled.positions.has(item) { continue }
    line = Line { item, cost: offer.cost, step: offer.step, sources: agenda.sources[offer.step] }
    proof nothing_is_cheaper(before, steps, have, measure, settled, item, offer.cost)
    proof lemmas.one_more_line(steps, have, measure, settled.lines, line)
    proof stays_sound(agenda, steps, measure, settled.lines, line)
    spec earlier = settled
    settled.add(line)
    prove every step in 0..steps.size { agenda.tracks(steps, settled, step) } by {
      prove steps[step].output == item and agenda.is_ready(steps, step)
        or agenda.tracks(steps, earlier, step)
    }

    agenda.wake(steps, measure, settled, item)
  }

  proof all_can_be_made(steps, have, settled)
  settled
}

fn Settled.at_start(have: [Item]) -> Settled<Item> {
  claim every line in result.lines {
    line.cost == 0 and line.step is none and line.sources.is_empty() and have.has(line.item)
  }

  claim every item in have { result.positions.has(item) }

  var settled = Settled<Item> { lines: [], positions: Map() }
  for item in have {
    if not settled.positions.has(item) {
      settled.add(Line { item, cost: 0, step: none, sources: [] })
    }
  }

  settled
}

fn Settled.add(edit self, take line: Line<Item>) {
  proved require not @positions.has(line.item)
  claim @lines == old @lines + [old line]
  claim every item: Item {
    @positions.has(item) == (item == old line.item or (old @positions).has(item))
  }

  @positions[line.item] = @lines.size
  @lines.push(line)
}

fn Agenda.new(steps: [Step<Item>], measure: Measure, settled: Settled<Item>) -> Agenda<Item> {
  claim result.is_sound(steps, measure, settled.lines), result.is_complete(steps, settled)

  var agenda = Agenda<Item> {
    sources: List.filled(steps.size, List<Size>()),
    waiting: Map(),
    offers: Heap(),
  }

  for step in 0..steps.size {
    invariant agenda.is_sound(steps, measure, settled.lines)
    invariant every done in 0..step { agenda.tracks(steps, settled, done) }
    invariant every item: Item {
      not (agenda.waiting.has(item) and settled.positions.has(item))
    }

    agenda.advance(steps, measure, settled, step)
  }

  agenda
}

fn Agenda.take_offer(edit self) -> Offer? { @offers.pop(is_better) }

// Moves on the steps that were waiting for an item that has just been settled.
fn Agenda.wake(
  edit self,
  steps: [Step<Item>],
  measure: Measure,
  settled: Settled<Item>,
  item: Item,
) {
  proved require @is_sound(steps, measure, settled.lines)
  proved require every step in 0..steps.size { @tracks(steps, settled, step) }
  proved require every other: Item {
    other == item or not (@waiting.has(other) and settled.positions.has(other))
  }

  claim @is_sound(steps, measure, settled.lines), @is_complete(steps, settled)

  woken = @waiting.swap_remove(item) else return
  prove every other in 0..steps.size {
    @tracks(steps, settled, other) or woken.any(waiter => waiter == other)
  } by {
    prove (old self).tracks(steps, settled, other)
  }

  for at, step in woken {
    invariant @is_sound(steps, measure, settled.lines)
    invariant every other in 0..steps.size {
      @tracks(steps, settled, other) or any later in at..woken.size { woken[later] == other }
    }

    invariant every other: Item { not (@waiting.has(other) and settled.positions.has(other)) }

    @advance(steps, measure, settled, step)
  }
}

// Takes a step past its settled inputs. It then waits for the next one, or makes its offer.
fn Agenda.advance(
  edit self,
  steps: [Step<Item>],
  measure: Measure,
  settled: Settled<Item>,
  step: Size,
) {
  proved require step < steps.size, @is_sound(steps, measure, settled.lines)
  claim @is_sound(steps, measure, settled.lines), @tracks(steps, settled, step)
  claim every other in 0..steps.size {
    if (old self).tracks(steps, settled, other) { @tracks(steps, settled, other) }
  }

  claim every item: Item {
    if @waiting.has(item) and settled.positions.has(item) { (old @waiting).has(item) }
  }

  if gather(edit @sources[step], steps[step].inputs, settled) is some(lacking) {
    @waiting.get_or_insert(steps[step].inputs[lacking], []).push(step)
  } else {
    cost = price(steps[step].cost, @sources[step], settled.lines, measure)
    @offers.push(Offer { cost, step }, is_better)
  }
}

// Finds the lines for as many more inputs as it can, and returns the position of the first input
// that isn't settled.
fn gather<Item: Key + Copy + Owned>(
  edit sources: List<Size>,
  inputs: [Item],
  settled: Settled<Item>,
) -> Size? {
  proved require supplies(settled.lines, sources, inputs)
  claim supplies(settled.lines, sources, inputs)
  claim if old sources.size == inputs.size { sources == old sources }
  claim if result is some(at) {
    at == sources.size and at < inputs.size and not settled.positions.has(inputs[at])
  } else {
    sources.size == inputs.size
  }

  while sources.size < inputs.size {
    invariant supplies(settled.lines, sources, inputs)
    invariant if old sources.size == inputs.size { sources == old sources }

    position = settled.positions.get(inputs[sources.size]) else return sources.size
    sources.push(position)
  }

  none
}

// The sums stop at cost_limit, so that an item that's too dear to count is still known to be within
// reach, and doesn't spoil the search for a cheaper one.
fn price<Item: Key + Copy + Owned>(
  own: Cost,
  sources: [Size],
  lines: [Line<Item>],
  measure: Measure,
) -> Cost {
  proved require every source in sources { source < lines.size }
  claim result == min(own + cost_of_inputs(measure, lines, sources), cost_limit)

  var combined: Cost = 0
  for at, source in sources {
    invariant combined == min(cost_of_inputs(measure, lines, sources[..at]), cost_limit)

    combined = match measure {
      :sum => combined.saturating_add(lines[source].cost)
      :max => max(combined, lines[source].cost)
    }
  }

  own.saturating_add(combined)
}

// The sources are the lines for the first few inputs.
spec fn supplies<Item: Key + Copy + Owned>(
  lines: [Line<Item>],
  sources: [Size],
  inputs: [Item],
) -> Bool {
  sources.size <= inputs.size
    and every i, source in sources { source < lines.size and lines[source].item == inputs[i] }
}

spec fn Agenda.is_fair(
  self,
  steps: [Step<Item>],
  measure: Measure,
  lines: [Line<Item>],
  offer: Offer,
) -> Bool {
  step = steps.get(offer.step) else return false
  sources = @sources.get(offer.step) else return false
  sources.size == step.inputs.size
    and offer.cost == min(step.cost + cost_of_inputs(measure, lines, sources), cost_limit)
}

// All that the agenda says is true.
spec fn Agenda.is_sound(self, steps: [Step<Item>], measure: Measure, lines: [Line<Item>]) -> Bool {
  @sources.size == steps.size
    and (every step in 0..steps.size { supplies(lines, @sources[step], steps[step].inputs) })
    and (every _, waiters in @waiting {
      every step in waiters { step < steps.size }
    })
    and (every offer in @offers.items() { @is_fair(steps, measure, lines, offer) })
    and is_heap(@offers.items(), is_better)
}

proof fn stays_sound<Item: Key + Copy + Owned>(
  agenda: Agenda<Item>,
  steps: [Step<Item>],
  measure: Measure,
  lines: [Line<Item>],
  line: Line<Item>,
) {
  require agenda.is_sound(steps, measure, lines)
  claim agenda.is_sound(steps, measure, lines + [line])

  prove every offer in agenda.offers.items() {
    agenda.is_fair(steps, measure, lines + [line], offer)
  } by {
    prove supplies(lines, agenda.sources[offer.step], steps[offer.step].inputs)
    lemmas.same_inputs(measure, lines, line, agenda.sources[offer.step])
  }
}

spec fn Agenda.is_ready(self, steps: [Step<Item>], step: Int) -> Bool {
  @sources.get(step) is some(sources) and steps.get(step)?.inputs.size == sources.size
}

// The step isn't forgotten: it's waiting for its next input, or it's on offer, or its output is
// settled.
spec fn Agenda.tracks(self, steps: [Step<Item>], settled: Settled<Item>, step: Int) -> Bool {
  if not (0 <= step < steps.size and step < @sources.size) { return false }
  if steps[step].inputs.get(@sources[step].size) is some(input) {
    @waiting.get(input) is some(waiters) and any waiter in waiters { waiter == step }
  } else {
    settled.positions.has(steps[step].output) or any offer in @offers.items() { offer.step == step }
  }
}

// No step is forgotten, and none waits for an item that's already settled.
spec fn Agenda.is_complete(self, steps: [Step<Item>], settled: Settled<Item>) -> Bool {
  (every step in 0..steps.size { @tracks(steps, settled, step) })
    and every item: Item { not (@waiting.has(item) and settled.positions.has(item)) }
}

proof fn all_can_be_made<Item: Key + Copy + Owned>(
  steps: [Step<Item>],
  have: [Item],
  settled: Settled<Item>,
) {
  require is_derivation(steps, have, settled.lines)
  claim every item: Item {
    if settled.positions.has(item) { can_be_made(steps, have, item) }
  }
}

// Once the offers have run out, all that can be made is settled.
proof fn nothing_is_left<Item: Key + Copy + Owned>(
  agenda: Agenda<Item>,
  steps: [Step<Item>],
  have: [Item],
  measure: Measure,
  settled: Settled<Item>,
) {
  require agenda.is_complete(steps, settled), agenda.offers.items().size == 0
  require every item in have { settled.positions.has(item) }
  claim every item: Item {
    if can_be_made(steps, have, item) { settled.positions.has(item) }
  }

  prove every other: List<Line<Item>> {
    every at in 0..other.size {
      if is_derivation(steps, have, other) { settled.positions.has(other[at].item) }
    }
  } by {
    line_is_settled(agenda, steps, have, settled, other, at)
  }
}

proof fn line_is_settled<Item: Key + Copy + Owned>(
  agenda: Agenda<Item>,
  steps: [Step<Item>],
  have: [Item],
  settled: Settled<Item>,
  other: [Line<Item>],
  at: Int,
) {
  require agenda.is_complete(steps, settled), agenda.offers.items().size == 0
  require every item in have { settled.positions.has(item) }
  require is_derivation(steps, have, other), 0 <= at < other.size
  claim settled.positions.has(other[at].item)
  decreases at

  prove follows(steps, have, other, at)

  if other[at].step is some(step) {
    prove agenda.tracks(steps, settled, step)
    if other[at].sources.get(agenda.sources[step].size) is some(source) {
      line_is_settled(agenda, steps, have, settled, other, source)
    }
  }
}

pub spec fn are_cheapest<Item: Key + Copy + Owned>(
  steps: [Step<Item>],
  have: [Item],
  measure: Measure,
  lines: [Line<Item>],
) -> Bool {
  every line in lines { costs_at_least(steps, have, measure, line.item, line.cost) }
}

// An item that isn't settled can't be made for less than the best offer.
proof fn nothing_is_cheaper<Item: Key + Copy + Owned>(
  agenda: Agenda<Item>,
  steps: [Step<Item>],
  have: [Item],
  measure: Measure,
  settled: Settled<Item>,
  item: Item,
  best: Cost,
) {
  require agenda.is_sound(steps, measure, settled.lines), agenda.is_complete(steps, settled)
  require every given in have { settled.positions.has(given) }
  require are_cheapest(steps, have, measure, settled.lines)
  require every offer in agenda.offers.items() { offer.cost >= best }
  require not settled.positions.has(item)
  claim costs_at_least(steps, have, measure, item, best)

  prove every other: List<Line<Item>> {
    every at in 0..other.size {
      if is_derivation(steps, have, other)
          and is_priced(steps, measure, other)
          and other[at].item == item {
        other[at].cost >= best
      }
    }
  } by {
    line_is_no_cheaper(agenda, steps, have, measure, settled, best, other, at)
  }
}

proof fn line_is_no_cheaper<Item: Key + Copy + Owned>(
  agenda: Agenda<Item>,
  steps: [Step<Item>],
  have: [Item],
  measure: Measure,
  settled: Settled<Item>,
  best: Cost,
  other: List<Line<Item>>,
  at: Size,
) {
  require agenda.is_sound(steps, measure, settled.lines), agenda.is_complete(steps, settled)
  require every given in have { settled.positions.has(given) }
  require are_cheapest(steps, have, measure, settled.lines)
  require every offer in agenda.offers.items() { offer.cost >= best }
  require is_derivation(steps, have, other), is_priced(steps, measure, other)
  require at < other.size, not settled.positions.has(other[at].item)
  claim other[at].cost >= best
  decreases at

  prove follows(steps, have, other, at)

  if other[at].step is some(step) {
    prove agenda.tracks(steps, settled, step)
    found = agenda.sources[step]
    if other[at].sources.get(found.size) is some(source) {
      // The step is waiting for an input that isn't settled either, and costs at least what that
      // does.
      line_is_no_cheaper(agenda, steps, have, measure, settled, best, other, source)
      lemmas.costs_at_least_each_input(measure, other, other[at].sources)
    } else {
      // The step is on offer, at the price of the cheapest inputs that there are.
      prove supplies(settled.lines, found, steps[step].inputs)
      prove every i in 0..found.size {
        settled.lines[found[i]].cost <= other[other[at].sources[i]].cost
      } by {
        lemmas.meets_bound(
          steps,
          have,
          measure,
          other,
          other[at].sources[i],
          settled.lines[found[i]].cost,
        )
      }

      lemmas.cheaper_inputs(measure, settled.lines, found, other, other[at].sources)
    }
  }
}
