// Why a blockage has just what's in the targets' way, repeats nothing, and runs nearest them first.
part of blockage

spec fn lists<Item: Owned>(blocked: [BlockedStep<Item>], step: Int) -> Bool {
  any listed in blocked { listed.step == step }
}

// Every step that makes one of the first `count` wanted items is listed.
spec fn lists_makers<Item: Key + Copy + Owned>(
  steps: [Step<Item>],
  wanted: Set<Item>,
  count: Int,
  blocked: [BlockedStep<Item>],
) -> Bool {
  every at in 0..min(count, wanted.size) {
    every position, step in steps {
      if step.output == wanted.items()[at].key { lists(blocked, position) }
    }
  }
}

// The step lacks something, and `missing` has just those of its inputs that aren't settled.
spec fn lacks<Item: Key + Copy + Owned>(
  steps: [Step<Item>],
  settled: Map<Item, Size>,
  blocked: BlockedStep<Item>,
) -> Bool {
  step = steps.get(blocked.step) else return false
  blocked.missing.size > 0 and every item: Item {
    blocked.missing.has(item) == (step.inputs.has(item) and not settled.has(item))
  }
}

// All that has been found so far is really in the targets' way.
spec fn is_trail<Item: Key + Copy + Owned>(
  problem: CountedProblem<Item>,
  targets: [Item],
  settled: Map<Item, Size>,
  wanted: Set<Item>,
  blocked: [BlockedStep<Item>],
) -> Bool {
  (every item: Item {
    wanted.has(item) == is_wanted_for(item, targets, blocked, blocked.size)
  })
    and (every item: Item { not (wanted.has(item) and settled.has(item)) })
    and (every listed in blocked { lacks(problem.steps, settled, listed) })
    and every at in 0..blocked.size {
      problem.steps.get(blocked[at].step) is some(step)
        and is_wanted_for(step.output, targets, blocked, at)
    }
}

proof fn trail_grows<Item: Key + Copy + Owned>(
  problem: CountedProblem<Item>,
  targets: [Item],
  settled: Map<Item, Size>,
  before: Set<Item>,
  after: Set<Item>,
  blocked: [BlockedStep<Item>],
  next: BlockedStep<Item>,
) {
  require is_trail(problem, targets, settled, before, blocked), lacks(problem.steps, settled, next)
  require before.has(problem.steps[next.step].output)
  require every item: Item {
    after.has(item) == (before.has(item) or next.missing.has(item))
  }

  claim is_trail(problem, targets, settled, after, blocked + [next])
}

proof fn trail_is_complete<Item: Key + Copy + Owned>(
  problem: CountedProblem<Item>,
  targets: [Item],
  settled: Map<Item, Size>,
  wanted: Set<Item>,
  blocked: [BlockedStep<Item>],
) {
  require is_trail(problem, targets, settled, wanted, blocked),
    lists_makers(problem.steps, wanted, wanted.size, blocked)
  claim problem.traces_back(targets, blocked)

  prove every position, step in problem.steps {
    if wanted.has(step.output) { lists(blocked, position) }
  }
}

spec fn is_among_first<Item: Key + Copy + Owned>(
  wanted: Set<Item>,
  count: Int,
  item: Item,
) -> Bool {
  any at in 0..min(count, wanted.size) { wanted.items()[at].key == item }
}

// Counts the steps that aren't for one of the first `count` wanted items.
spec fn steps_left<Item: Key + Copy + Owned>(
  steps: [Step<Item>],
  wanted: Set<Item>,
  count: Int,
) -> Int {
  opaque

  claim result >= 0

  steps.count(step => not is_among_first(wanted, count, step.output))
}

// More items are only wanted after some steps have been dealt with, so the trail comes to an end.
proof fn fewer_steps_left<Item: Key + Copy + Owned>(
  steps: [Step<Item>],
  before: Set<Item>,
  after: Set<Item>,
  done: Int,
) {
  require 0 <= done < before.size, before.items().is_prefix_of(after.items())
  claim steps_left(steps, after, done + 1) <= steps_left(steps, before, done)
  claim if any step in steps { step.output == before.items()[done].key } {
    steps_left(steps, after, done + 1) < steps_left(steps, before, done)
  }
}

// Nothing is repeated, and each listed step makes one of the first `done` wanted items, or is among
// those that have been `seen` for the next.
spec fn is_listed_once<Item: Key + Copy + Owned>(
  steps: [Step<Item>],
  wanted: Set<Item>,
  done: Int,
  seen: [Size],
  blocked: [BlockedStep<Item>],
) -> Bool {
  opaque

  blocked.all_distinct(listed => listed.step) and every listed in blocked {
    listed.missing.all_distinct(item => item)
      and steps.get(listed.step) is some(step)
      and (is_among_first(wanted, done, step.output) or any maker in seen { maker == listed.step })
  }
}

proof fn stays_listed_once<Item: Key + Copy + Owned>(
  steps: [Step<Item>],
  before: Set<Item>,
  after: Set<Item>,
  done: Int,
  makers: [Size],
  at: Int,
  blocked: [BlockedStep<Item>],
  next: BlockedStep<Item>,
) {
  require 0 <= done < before.size, before.items().is_prefix_of(after.items())
  require 0 <= at < makers.size, makers.strictly_sorted((a, b) => a < b), makers[at] == next.step
  require next.step < steps.size, steps[next.step].output == before.items()[done].key
  require next.missing.all_distinct(item => item)
  require is_listed_once(steps, before, done, makers[..at], blocked)
  claim is_listed_once(steps, after, done, makers[..at + 1], blocked + [next])
}

proof fn makers_are_done<Item: Key + Copy + Owned>(
  steps: [Step<Item>],
  wanted: Set<Item>,
  done: Int,
  makers: [Size],
  blocked: [BlockedStep<Item>],
) {
  require 0 <= done < wanted.size, is_listed_once(steps, wanted, done, makers, blocked)
  require every maker in makers {
    maker < steps.size and steps[maker].output == wanted.items()[done].key
  }

  claim is_listed_once(steps, wanted, done + 1, [], blocked)
}

// The wanted items are in the order in which the blocked steps first lack them.
spec fn is_wanted_in_order<Item: Key + Copy + Owned>(
  targets: [Item],
  wanted: Set<Item>,
  blocked: [BlockedStep<Item>],
) -> Bool {
  opaque

  every at in 0..wanted.size {
    every earlier in 0..at {
      every count in 0..blocked.size + 1 {
        if is_wanted_for(wanted.items()[at].key, targets, blocked, count) {
          is_wanted_for(wanted.items()[earlier].key, targets, blocked, count)
        }
      }
    }
  }
}

proof fn stays_wanted_in_order<Item: Key + Copy + Owned>(
  problem: CountedProblem<Item>,
  targets: [Item],
  settled: Map<Item, Size>,
  before: Set<Item>,
  after: Set<Item>,
  blocked: [BlockedStep<Item>],
  next: BlockedStep<Item>,
) {
  require is_trail(problem, targets, settled, before, blocked)
  require is_trail(problem, targets, settled, after, blocked + [next])
  require before.items().is_prefix_of(after.items()), is_wanted_in_order(targets, before, blocked)
  claim is_wanted_in_order(targets, after, blocked + [next])

  longer = blocked + [next]
  prove every at in 0..after.size {
    every earlier in 0..at {
      every count in 0..longer.size + 1 {
        if is_wanted_for(after.items()[at].key, targets, longer, count) {
          is_wanted_for(after.items()[earlier].key, targets, longer, count)
        }
      }
    }
  } by {
    if count == longer.size {
      // Once the new step is counted, every item is wanted.
      prove after.has(after.items()[earlier].key)
    } else {
      // Until then, only the old items are, and they haven't moved.
      prove before.has(after.items()[at].key)
      prove at < before.size
    }
  }
}

// The blocked steps are in the order of their outputs, whose positions in `wanted` are `ranks`.
spec fn is_sorted_by_output<Item: Key + Copy + Owned>(
  steps: [Step<Item>],
  wanted: Set<Item>,
  done: Int,
  blocked: [BlockedStep<Item>],
  ranks: [Int],
) -> Bool {
  opaque

  ranks.size == blocked.size and every at, rank in ranks {
    0 <= rank <= done
      and rank < wanted.size
      and blocked[at].step < steps.size
      and steps[blocked[at].step].output == wanted.items()[rank].key
      and every earlier in 0..at { ranks[earlier] <= rank }
  }
}

proof fn stays_sorted_by_output<Item: Key + Copy + Owned>(
  steps: [Step<Item>],
  before: Set<Item>,
  after: Set<Item>,
  done: Int,
  blocked: [BlockedStep<Item>],
  ranks: [Int],
  next: BlockedStep<Item>,
) {
  require 0 <= done < before.size, before.items().is_prefix_of(after.items())
  require next.step < steps.size, steps[next.step].output == before.items()[done].key
  require is_sorted_by_output(steps, before, done, blocked, ranks)
  claim is_sorted_by_output(steps, after, done, blocked + [next], ranks + [done])
}

// What a blocked step lacks is at most one step farther from the targets than its output.
proof fn is_one_step_on<Item: Key + Copy + Owned>(
  problem: CountedProblem<Item>,
  targets: [Item],
  blocked: [BlockedStep<Item>],
  distance: Int,
  user: Int,
  item: Item,
) {
  require 0 <= user < blocked.size, blocked[user].step < problem.steps.size, distance > 0
  require blocked[user].missing.has(item)
  require problem.is_within(
    targets,
    blocked,
    distance - 1,
    problem.steps[blocked[user].step].output,
  )
  claim problem.is_within(targets, blocked, distance, item)
}

// If an item is within some distance, then so are all that were wanted before it. That's because a
// step that lacks one of those is listed no later, and so by induction is no farther away.
proof fn earlier_is_within<Item: Key + Copy + Owned>(
  problem: CountedProblem<Item>,
  targets: [Item],
  wanted: Set<Item>,
  done: Int,
  blocked: [BlockedStep<Item>],
  ranks: [Int],
  distance: Int,
  earlier: Int,
  at: Int,
) {
  require is_wanted_in_order(targets, wanted, blocked)
  require is_sorted_by_output(problem.steps, wanted, done, blocked, ranks)
  require 0 <= earlier <= at < wanted.size
  require problem.is_within(targets, blocked, distance, wanted.items()[at].key)
  claim problem.is_within(targets, blocked, distance, wanted.items()[earlier].key)
  decreases distance

  first = wanted.items()[earlier].key
  second = wanted.items()[at].key
  if targets.has(second) {
    // Only another target is wanted before a target.
    prove is_wanted_for(second, targets, blocked, 0)
  } else if not targets.has(first) {
    prove every user in 0..blocked.size {
      if blocked[user].missing.has(second)
          and problem.is_within(
            targets,
            blocked,
            distance - 1,
            problem.steps[blocked[user].step].output,
          ) {
        problem.is_within(targets, blocked, distance, first)
      }
    } by {
      prove every other in 0..user + 1 {
        problem.is_within(targets, blocked, distance - 1, problem.steps[blocked[other].step].output)
      } by {
        earlier_is_within(
          problem,
          targets,
          wanted,
          done,
          blocked,
          ranks,
          distance - 1,
          ranks[other],
          ranks[user],
        )
      }

      // Those steps want the second item.
      prove is_wanted_for(second, targets, blocked, user + 1)

      // So one of them lacks the first, which was wanted before it.
      prove is_wanted_for(first, targets, blocked, user + 1)

      // Text and Int items get by without this step, but Bool items don't.
      prove every other in 0..user + 1 {
        if blocked[other].missing.has(first) {
          problem.is_within(targets, blocked, distance, first)
        }
      } by {
        // That step's output is nearer, by the induction above.
        is_one_step_on(problem, targets, blocked, distance, other, first)
      }
    }
  }
}

// The wanted items run nearest the targets first, and so the blocked steps do too.
proof fn is_breadth_first<Item: Key + Copy + Owned>(
  problem: CountedProblem<Item>,
  targets: [Item],
  wanted: Set<Item>,
  done: Int,
  blocked: [BlockedStep<Item>],
  ranks: [Int],
) {
  require is_wanted_in_order(targets, wanted, blocked)
  require is_sorted_by_output(problem.steps, wanted, done, blocked, ranks)
  claim every at in 0..wanted.size {
    every earlier in 0..at + 1 {
      problem.is_as_near(targets, blocked, wanted.items()[earlier].key, wanted.items()[at].key)
    }
  }

  claim every at in 0..blocked.size {
    every earlier in 0..at {
      problem.steps.get(blocked[earlier].step) is some(first)
        and problem.steps.get(blocked[at].step) is some(second)
        and problem.is_as_near(targets, blocked, first.output, second.output)
    }
  }

  prove every at in 0..wanted.size {
    every earlier in 0..at + 1 {
      problem.is_as_near(targets, blocked, wanted.items()[earlier].key, wanted.items()[at].key)
    }
  } by {
    prove every distance: Size {
      if problem.is_within(targets, blocked, distance, wanted.items()[at].key) {
        problem.is_within(targets, blocked, distance, wanted.items()[earlier].key)
      }
    } by {
      earlier_is_within(problem, targets, wanted, done, blocked, ranks, distance, earlier, at)
    }
  }
}
