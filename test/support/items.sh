# For the scripts that release a program with items of its own, which read this in with `.`.
. test/support/scratch.sh

both_lines='must not panic
must terminate'

# What the program prints when ore and a bar are different items.
answers='find: 3
find_counted: 3
plan: take 8 ore, make 4 bar, for 12
compare: step 0 at 3
with nothing in hand: step 0 lacks ore, dead ends [ore]'

# Releases a program that makes all four calls, and compares what it prints with $answers.
#
#     release_with MUST_LINES DECLARATIONS ORE BAR
#
# The declarations define the type `It`, and the last two arguments are expressions of that type.
release_with() {
  cat >src/main.stet <<END
$1

import local/cheapest { CountedStep, Outcome, Quantity, Step }
$2

fn name(item: It, ore: It) -> Text { if item == ore { "ore" } else { "bar" } }

fn names(items: [It], ore: It) -> Text { items.map(item => name(item, ore)).join(" ") }

fn shown(outcome: Outcome<It>, ore: It) -> Text {
  match outcome {
    :made(derivation) => "{derivation.cost}"
    :blocked(found) => {
      steps = found.steps.map(blocked => "step {blocked.step} lacks {names(blocked.missing, ore)}")
      "{steps.join(", ")}, dead ends [{names(found.dead_ends, ore)}]"
    }
  }
}

fn main() {
  ore: It = $3
  bar: It = $4
  have: List<It> = [ore]
  plain: List<Step<It>> = [Step { inputs: [ore], output: bar, cost: 3 }]
  Console.print("find: {shown(cheapest.find(plain, have, bar, :sum), ore)}")

  steps: List<CountedStep<It>> = [
    CountedStep { inputs: [Quantity { item: ore, amount: 2 }], output: bar, cost: 3 },
  ]

  Console.print("find_counted: {shown(cheapest.find_counted(steps, have, bar, :sum), ore)}")

  order: List<Quantity<It>> = [Quantity { item: bar, amount: 4 }]
  if cheapest.plan(steps, have, order, :sum) is :planned(plan) {
    lines = plan.lines.map(line => {
      action = if line.step is none { "take" } else { "make" }
      match line.amount {
        :exactly(amount) => "{action} {amount} {name(line.item, ore)}"
        :too_many => "{action} too many"
      }
    })

    Console.print("plan: {lines.join(", ")}, for {plan.cost}")
  }

  for way in cheapest.compare(steps, have, bar, :sum) {
    match way.outcome {
      :made(derivation) => Console.print("compare: step {way.step} at {derivation.cost}")
      :too_costly => Console.print("compare: step {way.step} too costly")
      :unusable => Console.print("compare: step {way.step} unusable")
    }
  }

  Console.print("with nothing in hand: {shown(cheapest.find_counted(steps, [], bar, :sum), ore)}")
}
END
  printf '\nReleasing with %s\n' "$2"
  expect_output "$answers"
}
