import cheapest {
  Amount, BlockedOrder, CountedStep, Measure, Plan, PlanLine, TooCostly, Way, amount_limit,
  cost_limit,
}
import ./helpers { counted_step, listed, quantities }
import ./smithy { ore, smithy }

type Order = [(Amount, Str)]

fn plan(steps: [CountedStep<Text>], have: [Text], order: Order, measure: Measure) -> Plan<Text> {
  :planned(found) =
    cheapest.plan(steps, have, quantities(order), measure) else panic("it's blocked")
  found
}

fn blocked(steps: [CountedStep<Text>], have: [Text], order: Order) -> BlockedOrder<Text> {
  :blocked(found) = cheapest.plan(steps, have, quantities(order), each(Measure.all)) else {
    panic("it was planned")
  }

  found
}

fn amounts(found: Plan<Text>) -> Text {
  found.lines
    .map(line => if line.amount is :exactly(n) {
      "{n} {line.item}"
    } else {
      "too many {line.item}"
    })
    .join(", ")
}

test "a plan has a line for each item, with its amount and the cost of one" {
  order: Order = [(40, "blade"), (12, "shield")]
  added = plan(smithy(), ore, order, :sum)
  expect added == Plan<Text> {
    cost: 1_548,
    lines: [
      PlanLine { item: "ore", cost: 0, step: none, sources: [], amount: :exactly(360) },
      PlanLine { item: "coal", cost: 2, step: 1, sources: [], amount: :exactly(204) },
      PlanLine { item: "bar", cost: 7, step: 0, sources: [0, 1], amount: :exactly(180) },
      PlanLine { item: "blade", cost: 24, step: 2, sources: [2], amount: :exactly(40) },
      PlanLine { item: "shield", cost: 49, step: 3, sources: [2, 1], amount: :exactly(12) },
    ],
  }

  side_by_side = plan(smithy(), ore, order, :max)
  expect side_by_side.cost == 17 and amounts(side_by_side) == amounts(added)
  expect side_by_side.lines.map(line => line.cost) == [0, 2, 7, 10, 17]
  expect side_by_side.lines.map(line => line.step) == added.lines.map(line => line.step)
}

test "a step that lists an input twice uses up both amounts" {
  steps = smithy([(2, "bar"), (2, "bar")])
  expect plan(steps, ore, [(3, "blade")], :sum) == Plan<Text> {
    cost: 75,
    lines: [PlanLine { item: "blade", cost: 25, step: 4, sources: [], amount: :exactly(3) }],
  }

  found = plan(steps, ore, [(3, "blade")], :max)
  expect found.cost == 10 and amounts(found) == "24 ore, 12 coal, 12 bar, 3 blade"
  expect found.lines[3].step == 2 and found.lines[3].sources == [2, 2]
}

test "an order can repeat an item, and ask for an input or for what's in hand" {
  found = plan(smithy(), ore, [(2, "blade"), (4, "bar"), (1, "blade"), (10, "ore")], :sum)
  expect found.cost == 100 and amounts(found) == "36 ore, 13 coal, 13 bar, 3 blade"
}

test "an empty order has no lines, and costs nothing" {
  expect plan(smithy(), ore, [], each(Measure.all)) == Plan<Text> { cost: 0, lines: [] }
}

test "a blocked order lists what can't be made, with one blockage" {
  found = blocked(smithy(), [], [(1, "shield"), (3, "blade"), (2, "crown"), (1, "shield")])
  expect found.items == ["shield", "crown"]
  expect listed(found.blockage) == "3: bar, 0: ore"
  expect found.blockage.dead_ends == ["crown", "ore"]
}

test "a blockage counts from whichever blocked item is closest" {
  steps = [
    counted_step([(1, "flux")], "steel", 1),
    counted_step([(1, "steel"), (1, "hide")], "blade", 1),
    counted_step([(1, "blade")], "sword", 1),
  ]

  found = blocked(steps, [], [(1, "sword"), (1, "steel")])
  expect listed(found.blockage) == "2: blade, 0: flux, 1: steel hide"
  expect found.blockage.dead_ends == ["flux", "hide"]
}

test "an order is too costly just when it can all be made, and its total reaches the limit" {
  most = (1 << 62) - 1
  expect plan(smithy(), ore, [(most, "coal")], :sum).cost == cost_limit - 1
  expect plan(smithy(), ore, [(most, "coal"), (1, "coal")], :sum) fails TooCostly {}
  expect plan(smithy(), ore, [(most + 1, "coal")], :sum) fails TooCostly {}

  found = plan(smithy(), ore, [(most, "coal"), (1, "coal")], :max)
  expect found.cost == 2 and amounts(found) == "{1 << 62} coal"
  expect blocked(smithy(), ore, [(most, "coal"), (1, "coal"), (1, "crown")]).items == ["crown"]
}

test "a failure blames what was asked for, whether that's an order or one target" {
  steps = [counted_step([], "coal", 2), counted_step([(1 << 62, "coal")], "heap", 0)]
  message = "the cheapest way to make what was asked for costs 9223372036854775807 or more"

  var messages = List<Text>()
  _ = plan(steps, [], [(1 << 62, "coal")], :sum) catch TooCostly(why) { messages.push("{why}") }
  _ = cheapest.find_counted(steps, [], "heap", :sum) catch TooCostly(why) { messages.push("{why}") }
  expect messages == [message, message]
  expect plan(steps, [], [((1 << 62) - 1, "coal")], :sum).cost == cost_limit - 1
}

test "one ordered item that's too costly fails the order under either measure" {
  steps = [counted_step([], "gem", cost_limit), counted_step([], "coal", 2)]
  expect plan(steps, ore, [(1, "gem"), (1, "coal")], each(Measure.all)) fails TooCostly {}
  expect plan(steps, ore, [(1, "coal")], each(Measure.all)).cost == 2
  expect blocked(steps, ore, [(1, "gem"), (1, "crown")]).items == ["crown"]
}

test "an amount that's too many to count is marked, and the others are exact" {
  steps = [
    counted_step([(1 << 40, "sand")], "glass", 0),
    counted_step([(1 << 40, "glass")], "dome", 1),
  ]
  found = plan(steps, ["sand"], [(1, "dome")], each(Measure.all))
  expect found.cost == 1 and amounts(found) == "too many sand, {1 << 40} glass, 1 dome"
}

test "an amount is exact until it reaches the limit" {
  most = amount_limit - 1
  expect amounts(plan([], ore, [(most, "ore")], :sum)) == "{most} ore"
  expect amounts(plan([], ore, [(amount_limit, "ore")], :sum)) == "too many ore"
  expect amounts(plan([], ore, [(most, "ore"), (each(1, most), "ore")], :sum)) == "too many ore"
}

test "items that come from each other are made from the one that can be bought" {
  steps = [
    counted_step([(1, "block")], "ingot", 0),
    counted_step([(9, "ingot")], "block", 0),
    counted_step([], "ingot", 4),
  ]
  expect plan(steps, [], [(2, "block"), (5, "ingot")], :sum) == Plan<Text> {
    cost: 92,
    lines: [
      PlanLine { item: "ingot", cost: 4, step: 2, sources: [], amount: :exactly(23) },
      PlanLine { item: "block", cost: 36, step: 1, sources: [0], amount: :exactly(2) },
    ],
  }
}

test "ordered items that only come from each other are blocked, with no dead end" {
  steps = [counted_step([(1, "egg")], "hen", 1), counted_step([(1, "hen")], "egg", 1)]
  found = blocked(steps, ore, [(3, "egg"), (5, "ore"), (2, "hen")])
  expect found.items == ["egg", "hen"]
  expect listed(found.blockage) == "1: hen, 0: egg"
  expect found.blockage.dead_ends.is_empty()
}

test "a free step is taken in a tie just if its input is settled first" {
  from_rod = counted_step([(1, "rod")], "bar", 0)
  buy_bar = counted_step([], "bar", 5)
  buy_rod = counted_step([], "rod", 5)
  order: Order = [(1, "rod"), (2, "bar")]
  expect plan([from_rod, buy_bar, buy_rod], [], order, :sum) == Plan<Text> {
    cost: 15,
    lines: [
      PlanLine { item: "bar", cost: 5, step: 1, sources: [], amount: :exactly(2) },
      PlanLine { item: "rod", cost: 5, step: 2, sources: [], amount: :exactly(1) },
    ],
  }

  expect plan([from_rod, buy_rod, buy_bar], [], order, :sum) == Plan<Text> {
    cost: 15,
    lines: [
      PlanLine { item: "rod", cost: 5, step: 1, sources: [], amount: :exactly(3) },
      PlanLine { item: "bar", cost: 5, step: 0, sources: [0], amount: :exactly(2) },
    ],
  }
}

test "what's in hand comes in the order that it's first listed, whichever call is made" {
  steps = [counted_step([(2, "ore"), (1, "coal")], "bar", 5)]
  have: List<Text> = ["coal", "ore", "coal"]
  :made(bar) = cheapest.find_counted(steps, have, "bar", :sum) else panic("it's blocked")
  expect bar.lines.map(line => line.item) == ["coal", "ore", "bar"]
  expect bar.lines[2].sources == [1, 0]
  expect cheapest.compare(steps, have, "bar", :sum) == [Way<Text> { step: 0, outcome: :made(bar) }]

  found = plan(steps, have, [(3, "bar")], :sum)
  expect found.cost == 15 and amounts(found) == "3 coal, 6 ore, 3 bar"
  expect found.lines.map(line => line.step) == [none, none, 0]
}
