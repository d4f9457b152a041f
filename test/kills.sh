#!/bin/sh
# Three friends sign up at once, round after round, and their commands are killed at varying moments.
set -eu

fail() {
  echo "round $round: $1"
  exit 1
}

sign_up() {
  cat <<END
begin $1-$round
  add paid/$1 1
  request game$round for $1
    with $2
    on 2027-01-01..2027-12-31 at 19:00
    as tank healer bard
  add seats 1
commit
END
}

printf 'begin setup\nset seats 0\ncommit\n' | "$PROGRAM" db submit > /dev/null
rounds=60
for round in $(seq $rounds); do
  sign_up ann bob > ann.txt
  sign_up bob cy > bob.txt
  sign_up cy ann > cy.txt
  for player in ann bob cy; do
    timeout -s KILL "0.$(printf %04d $((round % 20 * 3 + 5)))" \
      "$PROGRAM" db submit $player.txt > $player.out 2> /dev/null &
  done
  wait

  # Whatever was reported has been kept, and there's no part of a team.
  for player in ann bob cy; do
    if [ -s $player.out ]; then
      "$PROGRAM" db status "$player-$round" > /dev/null || fail "$player's request was lost"
    fi
  done
  teams=$("$PROGRAM" db teams | wc -l)
  if grep -q committed ann.out bob.out cy.out; then
    [ "$teams" -eq "$round" ] || fail "a reported team was lost"
  fi
  [ "$("$PROGRAM" db get seats)" -eq $((teams * 3)) ] || fail "part of a team was saved"

  # Nobody knows who got through, so everyone sends their script again.
  for player in ann bob cy; do "$PROGRAM" db submit $player.txt > /dev/null; done
  [ "$("$PROGRAM" db get paid/bob)" -eq "$round" ] || fail "bob didn't pay exactly once"
done

"$PROGRAM" db teams | tail -n 1 | grep -q "^team $rounds plays game$rounds at 2027-03-01T19:00: " \
  || fail "the teams didn't get the earliest free evenings"
