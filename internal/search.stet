// Settles items from cheapest to dearest. This is Knuth's generalization of Dijkstra's algorithm.
//
// Each step waits for one input at a time. When it has them all, it offers to make its output, and
// the cheapest offer is taken next. No step costs less than its inputs, so no later offer can
// undercut one that was taken.
import ../cheapest { Cost, Line, Measure, Step }

pub type Search<Item: Key + Copy + Owned> {
  // The items that are settled, cheapest first. A cost of cost_limit stands for that much or more.
  pub readonly lines: List<Line<Item>>,

  // The position of each settled item's line.
  pub readonly positions: Map<Item, Size>,

  // For each step, the lines that supply its inputs, up to the first one that it's waiting for.
  sources: List<List<Size>>,

  // For each item that isn't settled, the steps that are waiting for it.
  waiting: Map<Item, List<Size>>,

  offers: Heap<Offer>,
}

type Offer { cost: Cost, step: Size }

fn is_better(a: Offer, b: Offer) -> Bool {
  a.cost < b.cost or (a.cost == b.cost and a.step < b.step)
}

// Settles items until the target is settled, or nothing more can be made.
pub fn run<Item: Key + Copy + Owned>(
  steps: [Step<Item>],
  have: [Item],
  target: Item,
  measure: Measure,
) -> Search<Item> {
  var search = Search<Item> {
    lines: [],
    positions: Map(),
    sources: List.filled(steps.size, List<Size>()),
    waiting: Map(),
    offers: Heap(),
  }

  for item in have {
    if not search.positions.has(item) {
      search.record(Line { item, cost: 0, step: none, sources: [] })
    }
  }

  for step in 0..steps.size { search.advance(steps, measure, step) }
  while not search.positions.has(target) {
    offer = search.offers.pop(is_better) else break
    if not search.positions.has(steps[offer.step].output) { search.accept(steps, measure, offer) }
  }

  search
}

fn Search.record(edit self, take line: Line<Item>) {
  @positions[line.item] = @lines.size
  @lines.push(line)
}

// Settles the offer's item, and wakes the steps that were waiting for it.
fn Search.accept(edit self, steps: [Step<Item>], measure: Measure, offer: Offer) {
  item = steps[offer.step].output
  @record(Line { item, cost: offer.cost, step: offer.step, sources: @sources[offer.step] })
  woken = @waiting.swap_remove(item) else return
  for step in woken { @advance(steps, measure, step) }
}

// Takes a step past its settled inputs. It then waits for the next one, or makes its offer.
fn Search.advance(edit self, steps: [Step<Item>], measure: Measure, step: Size) {
  inputs = steps[step].inputs
  while inputs.get(@sources[step].size) is some(input) {
    position = @positions.get(input) else {
      @waiting.get_or_insert(input, []).push(step)
      return
    }

    @sources[step].push(position)
  }

  cost = price(steps[step].cost, @sources[step], @lines, measure)
  @offers.push(Offer { cost, step }, is_better)
}

// The sums stop at cost_limit, so that an item that's too dear to count is still known to be within
// reach, and doesn't spoil the search for a cheaper one.
fn price<Item: Owned>(own: Cost, sources: [Size], lines: [Line<Item>], measure: Measure) -> Cost {
  var combined: Cost = 0
  for source in sources {
    combined = match measure {
      :sum => combined.saturating_add(lines[source].cost)
      :max => max(combined, lines[source].cost)
    }
  }

  own.saturating_add(combined)
}
