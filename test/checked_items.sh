#!/bin/sh
# A program with both `must` lines can be released whatever checks its items: a library's function,
# one of its own, the type of a field, or a standard type.
. test/support/items.sh

release_with "$both_lines" 'type It = Text where it == it.lower_ascii()' \
  'It.of("ore") else return' 'It.of("bar") else return'

release_with "$both_lines" 'fn is_id(n: Int) -> Bool { n > 0 }
type It = Int where is_id(it)' 'It.of(1) else return' 'It.of(2) else return'

release_with "$both_lines" 'type Name = Text where not it.is_empty()
data It { name: Name, grade: Int }' \
  'It { name: Name.of("ore") else return, grade: 1 }' \
  'It { name: Name.of("bar") else return, grade: 1 }'

release_with "$both_lines" 'import time
type It = time.Date' 'It.of(2027, 1, 7) else return' 'It.of(2027, 1, 8) else return'
