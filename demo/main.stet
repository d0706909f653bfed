// A program that uses the package. It plans two jobs in a smithy, one of which can't be done, and
// then an order. Last, it compares the ways to get an axe head.
import cheapest { Blockage, Derivation, Measure, Quantity, Step }

data Recipe { action: Text, needs: List<Text>, yields: Text, minutes: cheapest.Cost }

const recipes: List<Recipe> = [
  Recipe { action: "saw", needs: ["log"], yields: "plank", minutes: 4 },
  Recipe { action: "char", needs: ["log"], yields: "charcoal", minutes: 10 },
  Recipe { action: "smelt", needs: ["ore", "charcoal"], yields: "bar", minutes: 15 },
  Recipe { action: "forge", needs: ["bar", "bar"], yields: "axe head", minutes: 8 },
  Recipe { action: "trade for", needs: [], yields: "axe head", minutes: 45 },
  Recipe { action: "fit", needs: ["axe head", "plank"], yields: "axe", minutes: 2 },
  Recipe { action: "tan", needs: ["hide", "bark"], yields: "leather", minutes: 30 },
  Recipe { action: "strip", needs: ["log"], yields: "bark", minutes: 1 },
  Recipe { action: "bind", needs: ["plank", "bar", "leather"], yields: "shield", minutes: 6 },
]

const in_hand: List<Text> = ["log", "ore"]

fn print_derivation(derivation: Derivation<Text>) {
  for line in derivation.lines {
    step = line.step else continue  // The item is in hand.
    Console.print("  {recipes[step].action} {line.item} ({line.cost} minutes in all)")
  }
}

fn print_blockage(blockage: Blockage<Text>) {
  for blocked in blockage.steps {
    recipe = recipes[blocked.step]
    Console.print("  can't {recipe.action} {recipe.yields} without {blocked.missing.join(", ")}")
  }

  for item in blockage.dead_ends { Console.print("  nothing makes {item}") }
}

// An answer refers to a step by its position, which is also its recipe's.
const steps: List<Step<Text>> =
  recipes.map(recipe => Step { inputs: recipe.needs, output: recipe.yields, cost: recipe.minutes })

fn plan(title: Str, target: Text, measure: Measure) {
  Console.print(title)
  match cheapest.find(steps, in_hand, target, measure) {
    :made(derivation) => print_derivation(derivation)
    :blocked(blockage) => print_blockage(blockage)
  }
}

fn plan_order(title: Str, order: [Quantity<Text>]) {
  Console.print(title)
  match cheapest.plan(steps.map(step => step.counted()), in_hand, order, :sum) {
    :planned(made) => for line in made.lines {
      action = if line.step is some(step) { recipes[step].action } else { "take" }
      amount = if line.amount is :exactly(n) { "{n}" } else { "too many to count" }
      Console.print("  {action} {line.item}: {amount}")
    }
    :blocked(blocked) => print_blockage(blocked.blockage)
  }
}

fn compare_ways(title: Str, target: Text) {
  Console.print(title)
  for way in cheapest.compare(steps.map(step => step.counted()), in_hand, target, :sum) {
    verdict = match way.outcome {
      :made(derivation) => "{derivation.cost} minutes"
      :too_costly => "too long to count"
      :unusable => "can't be done"
    }

    Console.print("  {recipes[way.step].action} {target}: {verdict}")
  }
}

fn main() {
  plan("An axe, working alone:", "axe", :sum)
  plan("An axe, with many hands:", "axe", :max)
  plan("A shield:", "shield", :sum)
  plan_order("Three axes and two spare planks:", [Quantity("axe", 3), Quantity("plank", 2)])
  compare_ways("Ways to get an axe head:", "axe head")
}
