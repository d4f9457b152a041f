#!/bin/sh
# A lounge far busier than any real one: 20,000 teams of five, and a team of 500.
set -eu

# Prints the requests of a ring of friends, apart from the last `absent` of them.
rings() {
  awk -v game="$1" -v rings="$2" -v size="$3" -v absent="$4" 'BEGIN {
    for (i = 0; i < size; i++) roles = roles " role" i
    for (ring = 0; ring < rings; ring++) for (i = 0; i < size - absent; i++) {
      club = game (ring % 200) "-"
      print "begin " game ring "-" i
      print "request " game ring " for " club i
      print "with " club ((i + 1) % size)
      print "on 2027-01-01..9999-12-31 at 19:00 21:00"
      print "as" roles
      print "add seats 1"
      print "commit"
    }
  }'
}

rings raid 20000 5 0 | "$PROGRAM" db submit > /dev/null
rings siege 1 500 0 | "$PROGRAM" db submit > /dev/null
rings quest 5000 5 1 | "$PROGRAM" db submit > /dev/null

[ "$("$PROGRAM" db get seats)" -eq 100500 ]
[ "$("$PROGRAM" db waiting | grep -c ': waiting$')" -eq 20000 ]

# Each club has played twice a day for 50 days.
"$PROGRAM" db teams > teams
grep -q '^team 20000 plays raid19999 at 2027-02-19T21:00: raid199-0 as role0, ' teams
grep -q '^team 20001 plays siege0 at 2027-01-01T19:00: .* siege0-499 as role499$' teams

# The largest team is called off beside all those who are waiting.
[ "$("$PROGRAM" db call-off 20001 | grep -c ': called off, was on team 20001, ')" -eq 500 ]
[ "$("$PROGRAM" db teams | wc -l)" -eq 20000 ]
