// A program that uses the package. It plans two jobs in a smithy, one of which can't be done.
import cheapest { Blockage, Derivation, Measure, Step }

data Recipe { action: Text, needs: List<Text>, yields: Text, minutes: cheapest.Cost }

const recipes: List<Recipe> = [
  Recipe { action: "saw", needs: ["log"], yields: "plank", minutes: 4 },
  Recipe { action: "char", needs: ["log"], yields: "charcoal", minutes: 10 },
  Recipe { action: "smelt", needs: ["ore", "charcoal"], yields: "bar", minutes: 15 },
  Recipe { action: "forge", needs: ["bar", "bar"], yields: "axe head", minutes: 8 },
  Recipe { action: "trade for", needs: [], yields: "axe head", minutes: 45 },
  Recipe { action: "fit", needs: ["axe head", "plank"], yields: "axe", minutes: 2 },
  Recipe { action: "tan", needs: ["hide", "bark"], yields: "leather", minutes: 30 },
  Recipe { action: "strip", needs: ["log"], yields: "bark", minutes: 1 },
  Recipe { action: "bind", needs: ["plank", "bar", "leather"], yields: "shield", minutes: 6 },
]

const supplies: List<Text> = ["log", "ore"]

fn print_derivation(derivation: Derivation<Text>) {
  for line in derivation.lines {
    step = line.step else continue  // The item is one of the supplies.
    Console.print("  {recipes[step].action} {line.item} ({line.cost} minutes in all)")
  }
}

fn print_blockage(blockage: Blockage<Text>) {
  for blocked in blockage.steps {
    recipe = recipes[blocked.step]
    Console.print("  can't {recipe.action} {recipe.yields} without {blocked.missing.join(", ")}")
  }

  for item in blockage.dead_ends { Console.print("  nothing makes {item}") }
}

fn plan(title: Str, target: Text, measure: Measure) {
  // The answer refers to a step by its position, which is also its recipe's.
  steps = recipes.map(recipe => Step {
    inputs: recipe.needs,
    output: recipe.yields,
    cost: recipe.minutes,
  })

  Console.print(title)
  match cheapest.find(steps, supplies, target, measure) {
    :made(derivation) => print_derivation(derivation)
    :blocked(blockage) => print_blockage(blockage)
  }
}

fn main() {
  plan("An axe, working alone:", "axe", :sum)
  plan("An axe, with many hands:", "axe", :max)
  plan("A shield:", "shield", :sum)
}
