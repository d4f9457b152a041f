#!/bin/sh
# A report isn't refused because writers keep getting in while it reads.
set -eu

value=$(head -c 1000000 /dev/zero | tr '\0' x)
for i in $(seq 20); do
  printf 'begin big%s\nset big %s\ncommit\n' "$i" "$value"
done | "$PROGRAM" db submit > /dev/null

# Every writer changes the journal's time, even one whose script has already arrived. This stands
# for writers that are much quicker than the reader, as they are when it has a low priority.
(for _ in $(seq 20000); do touch db/journal; done) &
toucher=$!
trap 'kill $toucher 2> /dev/null || true' EXIT

for _ in $(seq 5); do
  [ "$("$PROGRAM" db status big20)" = "big20: committed" ]
done
