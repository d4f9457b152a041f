# The release that added `call-off` made `head` and `journal` from this script.
begin ida-darts
  request darts for ida,
    with and
    on 2027-01-13 at 19:00
    as first
    using big, corner
commit

begin jo-darts
  request darts for and
    with ida,
    on 2027-01-13 at 19:00
    as first or second
commit

begin kit-go
  request go for kit
    with lee, max
    on 2027-01-13 at 19:00
    as black
commit
