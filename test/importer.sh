#!/bin/sh
# Does what a user would: adds the package to a new program, releases that, and runs it. The
# package's own gate can pass while an importer's release is refused, since that proves other things.
. test/support/scratch.sh

# Prints the README's first example, or the one whose number is given.
readme_example() {
  awk -v wanted="${1:-1}" '/^```/ { inside = /stet/ && ++seen == wanted; next } inside' \
    "$package/README.md"
}

# Prints each quoted line of the README's sentence that begins with the first argument.
readme_says() { grep -o "$1 [^.]*" "$package/README.md" | grep -o '`[^`]*`' | tr -d '`'; }

readme_example >src/main.stet
test "$(stet run src/main.stet)" = "$(readme_says 'This prints')"
expect_output "$(readme_says 'This prints')"

readme_example | sed 's/= \["ore"\]$/= []/' >src/main.stet
expect_output "$(readme_says 'Without the ore, it prints')"

# Items that only wait for each other leave no dead end, and the example still says what's in the way.
readme_example | sed 's/\["ore", "coal"\]/["blade"]/' >src/main.stet
expect_output "$(readme_says 'from a blade, it would print')"

# The README says that `find` always ends and never panics, so a program may insist on either.
for rule in 'must not panic' 'must terminate'; do
  { printf '%s\n\n' "$rule" && readme_example; } >src/main.stet
  expect_output "$(readme_says 'This prints')"
done

readme_example 2 >src/main.stet
expect_output "$(readme_says 'The order prints')"

readme_example 2 | sed 's/= \["ore"\]$/= []/' >src/main.stet
expect_output "$(readme_says 'With nothing in hand, it prints')"

readme_example 3 >src/main.stet
expect_output "$(readme_says 'The comparison prints')"

# A release proves parts of the package again for each type of item, so try one of the user's own.
cat >src/main.stet <<'END'
import local/cheapest { Cost, Step }

data Image { format: Text, width: Int }
type Asset = upload | image(Image)

fn main() {
  thumbnail: Asset = :image(Image { format: "png", width: 64 })
  have: List<Asset> = [:upload]
  for seconds in [3, -3] {
    cost = Cost.of(seconds) else {
      Console.print("{seconds} isn't a cost")
      continue
    }

    steps: List<Step<Asset>> = [Step { inputs: [:upload], output: thumbnail, cost }]
    match cheapest.find(steps, have, thumbnail, :max) {
      :made(derivation) => Console.print("made in {derivation.cost}")
      :blocked(_) => Console.print("blocked")
    }
  }
}
END
expect_output "made in 3
-3 isn't a cost"
