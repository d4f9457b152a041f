#!/bin/sh
# A report that can't be written is an error, but what it reported has been saved.
set -eu

if [ ! -w /dev/full ]; then
  echo "there's no /dev/full" > "$SKIP_FILE"
  exit 0
fi

code=0
printf 'begin gift\nadd credits 1\ncommit\n' | "$PROGRAM" db submit > /dev/full 2> errors || code=$?
[ "$code" -eq 3 ]
grep -q '^entangle: the command finished, but its output was lost: ' errors
[ "$("$PROGRAM" db get credits)" -eq 1 ]

# A submit doesn't succeed if it can't say that it skipped a repeat, but it still prints its report.
code=0
printf 'begin gift\nadd credits 1\ncommit\n' | "$PROGRAM" db submit > report 2> /dev/full || code=$?
[ "$code" -eq 3 ]
[ "$(cat report)" = "gift: committed" ]
printf 'begin other\ncommit\n' | "$PROGRAM" db submit > report 2> /dev/full

# A repeat is named even if the report is lost.
code=0
printf 'begin other\ncommit\n' | "$PROGRAM" db submit > /dev/full 2> errors || code=$?
[ "$code" -eq 3 ]
grep -q "^entangle: other had already arrived, and wasn't run again$" errors
