#!/bin/sh
# Tries the built program, $PROGRAM, in an empty folder.
set -eu

printf '== fork -> left right\nFog.\n== left -> fork\nA wall.\n== right\nThe sea.\n' > story
"$PROGRAM" pack story -o packed 2> report
grep -q '^memory  41 bytes' report
"$PROGRAM" unpack packed | cmp - story

printf 'Fog.\nA wall.\nFog.\nThe sea.\n' > expected
"$PROGRAM" play packed 1 1 2 | cmp - expected

# The packed script can go down a pipe, with none of the report in it.
"$PROGRAM" pack story -o /dev/stdout 2> report | cmp - packed

code=0
"$PROGRAM" play story 2> error || code=$?
test "$code" = 1
