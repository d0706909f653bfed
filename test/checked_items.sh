#!/bin/sh
# A program with both `must` lines can be released when a function checks its items, whether that's
# a library's or its own.
. test/support/items.sh

release_with "$both_lines" 'type It = Text where it == it.lower_ascii()' \
  'It.of("ore") else return' 'It.of("bar") else return'

release_with "$both_lines" 'fn is_id(n: Int) -> Bool { n > 0 }
type It = Int where is_id(it)' 'It.of(1) else return' 'It.of(2) else return'
