// Works back from targets that are out of reach, to find what's in their way.
part blockage_proof

import ../cheapest { Blockage, BlockedStep, Step }
import ../rules { CountedProblem, is_in_sequence, is_wanted_for, lists_each_once }

// `settled` has every item that can be made, and no target is among them. The first of those is a
// claim's condition, since it can't be a `proved require` (README.md, "Changing the package").
pub fn explain<Item: Key + Copy + Owned>(
  problem: CountedProblem<Item>,
  targets: [Item],
  settled: Map<Item, Size>,
) -> Blockage<Item> {
  proved require every target in targets { not settled.has(target) }
  proved require every step in problem.steps {
    settled.has(step.output) or any input in step.inputs { not settled.has(input) }
  }

  claim if every item: Item { settled.has(item) == problem.can_make(item) } {
    every blocked in result.steps { problem.is_blocked(blocked) }
  }

  claim problem.traces_back(targets, result.steps)
  claim problem.has_dead_ends(targets, result)
  claim lists_each_once(result)
  claim problem.is_nearest_first(targets, result)

  makers = steps_by_output(problem.steps)
  var wanted = Set.of(targets), blocked = List<BlockedStep<Item>>(), done = 0

  // For each blocked step, the position of its output among the wanted items.
  spec var ranks: [Int] = []
  while done < wanted.size {
    invariant 0 <= done <= wanted.size
    invariant is_trail(problem, targets, settled, wanted, blocked)
    invariant lists_makers(problem.steps, wanted, done, blocked)
    invariant is_listed_once(problem.steps, wanted, done, [], blocked)
    invariant is_wanted_in_order(targets, wanted, blocked)
    invariant is_sorted_by_output(problem.steps, wanted, done, blocked, ranks)
    decreases (steps_left(problem.steps, wanted, done), wanted.size - done)

    spec at_first = wanted
    spec item = wanted.items()[done].key
    if makers.get(wanted.key_at(done)) is some(candidates) {
      for at, step in candidates {
        invariant at_first.items().is_prefix_of(wanted.items())
        invariant is_trail(problem, targets, settled, wanted, blocked)
        invariant lists_makers(problem.steps, wanted, done, blocked)
        invariant every earlier in 0..at { lists(blocked, candidates[earlier]) }
        invariant is_listed_once(problem.steps, wanted, done, candidates[..at], blocked)
        invariant is_wanted_in_order(targets, wanted, blocked)
        invariant is_sorted_by_output(problem.steps, wanted, done, blocked, ranks)

        missing = missing_among(problem.steps[step].inputs, settled)
        spec before = wanted
        prove problem.steps[step].output == item and wanted.has(item) and not settled.has(item)
        spec next = BlockedStep { step, missing }
        prove lacks(problem.steps, settled, next)
        wanted.extend(missing)
        proof trail_grows(problem, targets, settled, before, wanted, blocked, next)
        proof stays_listed_once(problem.steps, before, wanted, done, candidates, at, blocked, next)
        proof stays_wanted_in_order(problem, targets, settled, before, wanted, blocked, next)
        proof stays_sorted_by_output(problem.steps, before, wanted, done, blocked, ranks, next)
        spec ranks = ranks + [done]
        blocked.push(BlockedStep { step, missing })
      }

      proof makers_are_done(problem.steps, wanted, done, candidates, blocked)
    } else {
      proof makers_are_done(problem.steps, wanted, done, [], blocked)
    }

    proof fewer_steps_left(problem.steps, at_first, wanted, done)
    done += 1
  }

  proof trail_is_complete(problem, targets, settled, wanted, blocked)
  dead_ends = wanted.keys().filter(item => not makers.has(item))
  prove every item: Item {
    dead_ends.has(item) == (wanted.has(item) and not makers.has(item))
  }

  proof is_breadth_first(problem, targets, wanted, done, blocked, ranks)
  Blockage { steps: blocked, dead_ends }
}

fn steps_by_output<Item: Key + Copy + Owned>(steps: [Step<Item>]) -> Map<Item, List<Size>> {
  claim every at, step in steps {
    result.get(step.output) is some(makers) and any maker in makers { maker == at }
  }

  claim every item, makers in result {
    makers.size > 0 and every maker in makers { maker < steps.size and steps[maker].output == item }
  }

  claim every item: Item {
    result.has(item) == any step in steps { step.output == item }
  }

  claim every _, makers in result { makers.strictly_sorted((a, b) => a < b) }

  var makers = Map<Item, List<Size>>()
  for at, step in steps {
    invariant every _, found in makers {
      found.strictly_sorted((a, b) => a < b) and every maker in found { maker < at }
    }

    makers.get_or_insert(step.output, []).push(at)
  }

  makers
}

pub fn missing_among<Item: Key + Copy + Owned>(
  items: [Item],
  settled: Map<Item, Size>,
) -> List<Item> {
  claim every item: Item {
    result.has(item) == (items.has(item) and not settled.has(item))
  }

  claim result.all_distinct(item => item), is_in_sequence(result, items)

  var missing = Set<Item>()
  for at, item in items {
    invariant every other: Item {
      missing.has(other) == (items[..at].has(other) and not settled.has(other))
    }

    invariant is_in_sequence(missing.keys(), items)

    if not settled.has(item) { missing.add(item) }
  }

  missing.into_list()
}
