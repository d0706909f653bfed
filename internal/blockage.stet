// Works back from a target that's out of reach, to find what's in its way.
import ../cheapest { Blockage, BlockedStep, Step }

// `settled` has every item that can be made, and the target isn't among them.
pub fn explain<Item: Key + Copy + Owned>(
  steps: [Step<Item>],
  target: Item,
  settled: Map<Item, Size>,
) -> Blockage<Item> {
  makers = steps_by_output(steps)
  var wanted = Set<Item>(), blocked = List<BlockedStep<Item>>(), done = 0
  wanted.add(target)
  while done < wanted.size {
    if makers.get(wanted.key_at(done)) is some(candidates) {
      for step in candidates {
        missing = missing_inputs(steps[step], settled)
        wanted.extend(missing)
        blocked.push(BlockedStep { step, missing })
      }
    }

    done += 1
  }

  Blockage { steps: blocked, dead_ends: wanted.keys().filter(item => not makers.has(item)) }
}

fn steps_by_output<Item: Key + Copy + Owned>(steps: [Step<Item>]) -> Map<Item, List<Size>> {
  var makers = Map<Item, List<Size>>()
  for at, step in steps { makers.get_or_insert(step.output, []).push(at) }
  makers
}

fn missing_inputs<Item: Key + Copy + Owned>(
  step: Step<Item>,
  settled: Map<Item, Size>,
) -> List<Item> {
  Set.of(step.inputs.filter(input => not settled.has(input))).into_list()
}
