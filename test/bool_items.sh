#!/bin/sh
# A program whose items are true and false can be released, with both `must` lines and with neither.
. test/support/items.sh

for lines in '' "$both_lines"; do
  release_with "$lines" 'type It = Bool' false true
done
