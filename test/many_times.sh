#!/bin/sh
# Long lists of dates and times are matched quickly, since everyone else waits meanwhile.
set -eu

# The days of 2027 from the first to the last of each month, in steps.
days() {
  for month in $(seq -w 12); do seq -f "2027-$month-%02g" "$1" "$2" "$3"; done | tr '\n' ' '
}

# Every five minutes while the lounge is open.
open_hours=$(for hour in $(seq 10 23); do seq -f "$hour:%02g" 0 5 55; done | tr '\n' ' ')

# Takes a game, a player, their partners and their offer.
sign_up() {
  printf 'begin %s-%s\nrequest %s for %s\nwith %s\non %s\nas a b c d e\ncommit\n' \
    "$1" "$2" "$1" "$2" "$3" "$4"
}

# The script on standard input has to be answered in time, with this in its report.
expect_quick() {
  rm -rf db
  if ! timeout 10 "$PROGRAM" db submit > report || ! grep -q "$1" report; then
    echo "not reported in time: $1"
    exit 1
  fi
}

{
  sign_up raid ann bob "$(days 1 1 24) at $open_hours"
  sign_up raid bob cy "$(days 1 1 24) at $open_hours"
  sign_up raid cy dee "$(days 1 1 24) at $open_hours"
  sign_up raid dee eve "$(days 1 1 24) at $open_hours"
  sign_up raid eve ann "$(days 25 1 28) at $open_hours"
} | expect_quick "ann, bob, cy, dee and eve have no free time in common"

# Each shape of offer meets each other one, at a size where only work that's nearly linear will do.
all_day=$(for hour in $(seq -w 0 23); do seq -f "$hour:%02g" 0 2 58; done | tr '\n' ' ')
odd_days=$(days 1 2 27)
for ann in "$odd_days" "$(echo "$odd_days" | tr ' ' '\n' | sort -r | tr '\n' ' ')" \
    "2027-01-01..9999-12-31" "$(seq -f '2027-01-01..%g-12-31' 2028 2200 | tr '\n' ' ')"; do
  sign_up duel ann bob "$ann at $all_day" > ann.txt
  expect_quick "no request for duel is waiting from bob" < ann.txt

  # Bob either shares a time with her at the very end of the year, or shares none.
  for bob in "$(days 1 1 28 | sed s/2027/2026/g)" "0000-01-01..2026-12-31"; do
    sign_up duel bob ann "$bob at $all_day" > bob.txt
    cat ann.txt bob.txt | expect_quick "ann and bob have no free time in common"
    sign_up duel bob ann "$bob 2027-12-27 at $all_day" > bob.txt
    cat bob.txt ann.txt | expect_quick "committed on team 1, as a at 2027-12-27T00:00"
  done
done
