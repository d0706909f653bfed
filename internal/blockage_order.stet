// Why a blockage repeats nothing.
part of blockage

spec fn are_rising(positions: [Size]) -> Bool {
  every at in 0..positions.size {
    every earlier in 0..at { positions[earlier] < positions[at] }
  }
}

// Nothing is repeated, and each listed step makes one of the first `done` wanted items, or is among
// those that have been `seen` for the next.
spec fn is_listed_once<Item: Key + Copy + Owned>(
  steps: [Step<Item>],
  wanted: Set<Item>,
  done: Int,
  seen: [Size],
  blocked: [BlockedStep<Item>],
) -> Bool {
  opaque

  blocked.all_distinct(listed => listed.step) and every listed in blocked {
    listed.missing.all_distinct(item => item)
      and steps.get(listed.step) is some(step)
      and (is_among_first(wanted, done, step.output) or any maker in seen { maker == listed.step })
  }
}

proof fn stays_listed_once<Item: Key + Copy + Owned>(
  steps: [Step<Item>],
  before: Set<Item>,
  after: Set<Item>,
  done: Int,
  makers: [Size],
  at: Int,
  blocked: [BlockedStep<Item>],
  next: BlockedStep<Item>,
) {
  require 0 <= done < before.size, before.items().is_prefix_of(after.items())
  require 0 <= at < makers.size, are_rising(makers), makers[at] == next.step
  require next.step < steps.size, steps[next.step].output == before.items()[done].key
  require next.missing.all_distinct(item => item)
  require is_listed_once(steps, before, done, makers[..at], blocked)
  claim is_listed_once(steps, after, done, makers[..at + 1], blocked + [next])

  prove not is_among_first(before, done, steps[next.step].output)
  prove not lists(blocked, next.step)
}

proof fn makers_are_done<Item: Key + Copy + Owned>(
  steps: [Step<Item>],
  wanted: Set<Item>,
  done: Int,
  makers: [Size],
  blocked: [BlockedStep<Item>],
) {
  require 0 <= done < wanted.size, is_listed_once(steps, wanted, done, makers, blocked)
  require every maker in makers {
    maker < steps.size and steps[maker].output == wanted.items()[done].key
  }

  claim is_listed_once(steps, wanted, done + 1, [], blocked)
}
