#!/bin/sh
# A program can rely on all that the package promises, with its own type of item. This one has every
# `must` line about proofs, and claims of its own that only follow from those on `find`. Its release
# proves them again, and accepts less than the package's own gate does.
. test/support/scratch.sh

cat >src/main.stet <<'END'
must not panic
must only panic explicitly
must terminate
must be proved

import local/cheapest { Measure, Step, cost_limit }
import local/cheapest/rules {
  Problem, has_no_repeats, has_no_spare_lines, is_cheapest_first, lists_each_once,
}

data Image { format: Text, width: Int }
type Asset = upload | image(Image)

fn plan(
  steps: [Step<Asset>],
  have: [Asset],
  target: Asset,
  measure: Measure,
) -> cheapest.Outcome<Asset> fails cheapest.TooCostly {
  spec asked = Problem { steps, have, measure }

  claim if succeeds and result is :made(derivation) {
    asked.is_derivation(derivation.lines)
      and asked.is_priced(derivation.lines)
      and has_no_repeats(derivation.lines)
      and has_no_spare_lines(derivation.lines)
      and derivation.lines.last() is some(last)
      and last.item == target
      and last.cost == derivation.cost
      and derivation.cost < cost_limit
      and asked.costs_at_least(target, derivation.cost)
      and asked.makes_nothing_in_hand(derivation.lines)
      and is_cheapest_first(derivation.lines)
      and asked.breaks_ties_in_order(derivation.lines)
  }

  claim if fails { asked.costs_at_least(target, cost_limit) }
  claim (succeeds and result is :blocked(_)) == not asked.can_make(target)
  claim if succeeds and result is :blocked(found) {
    (every blocked in found.steps { asked.is_blocked(blocked) })
      and asked.traces_back(target, found.steps)
      and asked.has_dead_ends(target, found)
      and lists_each_once(found)
      and asked.is_nearest_first(target, found)
  }

  cheapest.find(steps, have, target, measure)
}

fn main() {
  thumbnail: Asset = :image(Image { format: "png", width: 64 })
  steps: List<Step<Asset>> = [Step { inputs: [:upload], output: thumbnail, cost: 3 }]
  have: List<Asset> = [:upload]
  match plan(steps, have, thumbnail, :sum) {
    :made(derivation) => Console.print("made in {derivation.cost}")
    :blocked(_) => Console.print("blocked")
  }
}
END
expect_output "made in 3"

# The same goes for amounts, orders and comparisons. Each problem is put together by hand, as existing
# programs do it.
cat >src/main.stet <<'END'
must not panic
must only panic explicitly
must terminate
must be proved

import local/cheapest { CountedStep, Quantity }
import local/cheapest/rules { CountedProblem, input_amounts, is_ranked, lines_of, plain_steps }

data Image { format: Text, width: Int }
type Asset = upload | image(Image)

fn find(
  steps: [CountedStep<Asset>],
  have: [Asset],
  target: Asset,
) -> cheapest.Outcome<Asset> fails cheapest.TooCostly {
  spec asked = CountedProblem {
    steps: plain_steps(steps),
    have,
    measure: :sum,
    amounts: input_amounts(steps),
  }

  claim if succeeds { asked.is_answer(target, result) }
  claim (succeeds and result is :blocked(_)) == not asked.can_make(target)

  cheapest.find_counted(steps, have, target, :sum)
}

fn plan(
  steps: [CountedStep<Asset>],
  have: [Asset],
  order: [Quantity<Asset>],
) -> cheapest.OrderOutcome<Asset> fails cheapest.TooCostly {
  spec asked = CountedProblem {
    steps: plain_steps(steps),
    have,
    measure: :sum,
    amounts: input_amounts(steps),
  }

  claim if succeeds and result is :planned(made) {
    asked.balances(order, lines_of(made)) and asked.totals_at_least(order, made.cost)
  }

  cheapest.plan(steps, have, order, :sum)
}

fn compare(steps: [CountedStep<Asset>], have: [Asset], target: Asset) -> List<cheapest.Way<Asset>> {
  spec asked = CountedProblem {
    steps: plain_steps(steps),
    have,
    measure: :sum,
    amounts: input_amounts(steps),
  }

  claim asked.lists_each_way(target, result), is_ranked(result)
  claim every way in result { asked.is_outcome_of(way.step, way.outcome) }

  cheapest.compare(steps, have, target, :sum)
}

fn main() {
  thumbnail: Asset = :image(Image { format: "png", width: 64 })
  steps: List<CountedStep<Asset>> = [
    CountedStep { inputs: [Quantity(:upload, 2)], output: thumbnail, cost: 3 },
  ]

  have: List<Asset> = [:upload]
  if find(steps, have, thumbnail) is :made(derivation)
      and plan(steps, have, [Quantity(thumbnail, 5)]) is :planned(made) {
    ways = compare(steps, have, thumbnail)
    Console.print("one in {derivation.cost}, five in {made.cost}, {ways.size} way")
  }
}
END
expect_output "one in 3, five in 15, 1 way"
