#!/bin/sh
# A program with both `must` lines can be released when its items are records with a check inside.
. test/support/items.sh

release_with "$both_lines" 'type Name = Text where not it.is_empty()
data It { name: Name, grade: Int }' \
  'It { name: Name.of("ore") else return, grade: 1 }' \
  'It { name: Name.of("bar") else return, grade: 1 }'

release_with "$both_lines" 'import time
type It = time.Date' 'It.of(2027, 1, 7) else return' 'It.of(2027, 1, 8) else return'
