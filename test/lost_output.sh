#!/bin/sh
# A report that can't be written is an error, but what it reported has been saved.
set -eu

if [ ! -w /dev/full ]; then
  echo "there's no /dev/full" > "$SKIP_FILE"
  exit 0
fi

code=0
printf 'begin gift\nadd credits 1\ncommit\n' | "$PROGRAM" db submit > /dev/full 2> errors || code=$?
[ "$code" -eq 3 ]
grep -q '^entangle: the command finished, but its output was lost: ' errors
[ "$("$PROGRAM" db get credits)" -eq 1 ]
