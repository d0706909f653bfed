#!/bin/sh
# A release proves parts of the package again for the program's type of item, which the package's
# own gate doesn't do. So this releases each sort of value in each sort of container, with both
# `must` lines. It takes some minutes. Run it from the package's folder after changing a proof.
. test/support/items.sh

# Takes the declarations of the type `Part`, and a value of that type.
in_each_container() {
  part="($2)"
  release_with "$both_lines" "$1
type It = Part?" none "$part"

  release_with "$both_lines" "$1
type It = List<Part>" '[]' "[$part]"

  release_with "$both_lines" "$1
type It = (Part, Int)" "($part, 1)" "($part, 2)"

  release_with "$both_lines" "$1
type It = raw | made(Part)" :raw ":made($part)"

  release_with "$both_lines" "$1
data It { parts: [Part; 1], grade: u8 }" \
    "It { parts: [$part], grade: 1 }" "It { parts: [$part], grade: 2 }"
}

in_each_container 'type Part = Text where it.bytes.all(byte => byte > 32)' \
  'Part.of("ore") else return'

in_each_container 'fn starts_with_one(n: Int) -> Bool {
  var rest = n
  while rest > 9 { rest = rest / 10 }
  rest == 1
}

type Part = Int where starts_with_one(it)' 'Part.of(17) else return'

# The prover treats a type with very few values in its own way.
in_each_container 'type Part = Bool' true
in_each_container 'type Part = ()' '()'
in_each_container 'type Part = | only' :only

# `must not panic` rules out a recursive type, so this has the line that README.md gives in its place.
release_with 'must only panic explicitly
must terminate' 'type It = leaf | node(List<It>)' :leaf ':node([:leaf])'

# If the type has just one value, the bar is the ore.
answers='find: 0
find_counted: 0
plan: take 4 ore, for 0
compare: step 0 unusable
with nothing in hand: step 0 lacks ore, dead ends []'

release_with "$both_lines" 'type It = ()' '()' '()'
release_with "$both_lines" 'type It = | only' :only :only
release_with "$both_lines" 'data It {}' 'It {}' 'It {}'
