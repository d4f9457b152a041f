#!/bin/sh
# Sign-ups stay quick with a year's bookings on twenty tables, however those are cut up.
set -eu

tables=$(seq -f 'table%g' 20 | tr '\n' ' ')
every_five_minutes=$(for hour in $(seq -w 0 23); do seq -f "$hour:%02g" 0 5 55; done | tr '\n' ' ')

# Takes an offer on each line of its input, and prints a new pair's requests for each.
pairs() {
  awk -v game="$1" -v minutes="$2" -v tables="$tables" '{
    for (i = 0; i < 2; i++) {
      print "begin " game NR "-" i
      print "request " game " for " game NR "-" i
      print "with " game NR "-" (1 - i)
      print "on " $0
      print "lasting " minutes
      print "using " tables
      print "as a b"
      print "commit"
    }
  }'
}

# The script on standard input has to be answered in this many seconds, with this in its report.
expect_within() {
  if ! timeout "$1" "$PROGRAM" db submit > report || ! grep -q "$2" report; then
    echo "not reported in time: $2"
    exit 1
  fi
}

# Every team offers the whole year, and keeps its table for a whole day.
yes "2027-01-01..2027-12-31 at 00:00" | head -n 7300 | pairs epic 1440 \
  | expect_within 30 "team 7300, as b at 2027-12-31T00:00 until 00:00 on table20$"
echo "2027-01-01..2027-12-31 at $every_five_minutes" | pairs quick 30 \
  | expect_within 10 "no time is free on table1, table2, .* table19 or table20$"
echo "2027-01-01..9999-12-31 at $every_five_minutes" | pairs later 30 \
  | expect_within 10 "team 7301, as b at 2028-01-01T00:00 until 00:30 on table1$"

# Every table has a new team each hour from 10:00 to 22:00, which leaves 12 hours free each night.
rm -rf db
awk 'BEGIN {
  split("31 28 31 30 31 30 31 31 30 31 30 31", days)
  for (month = 1; month <= 12; month++) for (day = 1; day <= days[month]; day++)
    for (hour = 10; hour < 22; hour++) for (table = 0; table < 20; table++)
      printf "2027-%02d-%02d at %02d:00\n", month, day, hour
}' | pairs chess 60 | expect_within 60 "team 87600, as b at 2027-12-31T21:00 until 22:00 on table20$"
echo "2027-01-01..2027-12-31 at $every_five_minutes" | pairs long 721 \
  | expect_within 10 "team 87601, as b at 2027-12-31T22:00 until 10:01 on table1$"
[ "$(timeout 10 "$PROGRAM" db schedule 2027-07-01 | wc -l)" -eq 240 ]

# A call-off looks at every waiting group. Here 2,000 pairs want a table at noon on any day.
yes "2027-01-01..2027-12-31 at 12:00" | head -n 2000 | pairs late 60 \
  | expect_within 60 "no time is free on"
timeout 30 "$PROGRAM" db call-off 87420 > report
grep -q "^chess87420-1: called off, was on team 87420, " report
[ "$(wc -l < report)" -eq 4 ]
"$PROGRAM" db status late1-0 late2-0 > report
grep -q "^late1-0: committed on team 87602, as a at 2027-12-31T12:00 until 13:00 on table20$" report
grep -q "^late2-0: waiting$" report
