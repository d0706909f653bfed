#!/bin/sh
# A program whose items are checked names can be released, with either `must` line and with both.
. test/support/items.sh

for lines in 'must not panic' 'must terminate' "$both_lines"; do
  release_with "$lines" 'type It = Text where not it.is_empty()' \
    'It.of("ore") else return' 'It.of("bar") else return'
done
