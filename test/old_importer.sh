#!/bin/sh
# A program that was written before there were amounts or orders still builds, and gets the same
# answers. This one does what a new field, case or type parameter would break.
. test/support/scratch.sh

cat >src/main.stet <<'END'
import local/cheapest { Blockage, Derivation, Line, Outcome, Step, TooCostly }
import local/cheapest/rules { Problem, cost_of_inputs }

// A program's own proofs have to pass too, for its release to build.
pub proof fn is_charged_by_name(problem: Problem<Text>, lines: [Line<Text>], line: Line<Text>) {
  claim if line.step is some(position) and problem.steps.get(position) is some(step) {
    problem.true_cost(lines, line)
      == step.cost + cost_of_inputs(problem.measure, lines, line.sources)
  }

  Problem { steps: _, have: _, measure: _ } = problem
}

fn show(outcome: Outcome<Text>) {
  match outcome {
    :made(Derivation { cost: total, lines }) => for line in lines {
      Line { item, cost, step, sources } = line
      Console.print("{item} at {cost} of {total}, by {step else -1} from {sources}")
    }
    :blocked(Blockage { steps, dead_ends }) => Console.print("{steps.size} {dead_ends.join(" ")}")
  }
}

fn main() {
  step = Step<Text> { inputs: ["ore", "ore"], output: "bar", cost: 5 }
  Step { inputs, output, cost } = step
  Console.print("{inputs.size} {output} {cost}")

  have: List<Text> = ["ore"]
  show(cheapest.find<Text>([step], have, "bar", :sum) catch TooCostly {} { return })
  show(cheapest.find([], have, "bar", :max))
}
END
expect_output "2 bar 5
ore at 0 of 5, by -1 from []
bar at 5 of 5, by 0 from [0, 0]
0 bar"
