# The release that added lengths and tables made `head` and `journal` from this script.
begin ann-raid
  request raid for ann
    with bob
    on 2027-01-13 at 19:00
    as tank
    lasting 180
    using big
commit
begin bob-raid
  request raid for bob
    with ann
    on 2027-01-13 at 19:00
    as healer
commit
begin fay-go
  request go for fay
    with gus
    on 2027-01-13 at 20:00
    as black
    using big
commit
begin gus-go
  request go for gus
    with fay
    on 2027-01-13 at 20:00
    as white
commit
