# The first release made `head` and `journal` from this script, and then `cancel dee-raid`.
begin opening
  set motto "Play on"
  set spare 1
  add credits 10
commit
begin tidy
  check motto is "Play on"
  check spare exists
  check debts missing
  check credits >= 10
  delete spare
commit
begin ann-raid
  add credits -5
  request raid for ann
    with bob
    on 2027-01-11..2027-01-17 at 19:00 20:30
    as tank healer
  set plays/$time $role
commit
begin bob-raid
  request raid for bob
    with ann
    on 2027-01-13 at 20:30
    as tank
commit
begin ann-chess
  request chess for ann
    with cy
    on 2027-01-13..2027-01-14 at 20:30
    as white
commit
begin cy-chess
  request chess for cy
    with ann
    on 2027-01-13..2027-01-14 at 20:30
    as black
  abort "ill at $time"
commit
begin cy-raid
  request raid for cy
    with dee eve
    on 2027-02-01 at 09:00
    as bard
commit
begin dee-raid
  request raid for dee
    with cy
    on 2027-02-01 at 09:00
    as tank
commit
