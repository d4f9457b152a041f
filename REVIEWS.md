# Reviews

## 2027-01-07, after `call-off` (ee25bc0)

**No bug found.**

### What was tried

All of it ran through the built program.

- 600 random histories of sign-ups, repeats, cancels and call-offs, around midnight and the new year,
  against a separate model written from README.md and NOTES.md. Their 6,394 teams, 3,884 call-offs and
  1,562 groups that a call-off let run all agreed, as did `teams`, `schedule`, `values` and who was
  waiting. Roles were only checked to be offered and distinct, and the wording of aborts and unmet
  conditions wasn't compared.
- 300 call-offs killed at random moments, each with a group waiting for the table. Each was saved whole
  or not at all, and could be run again. Also four call-offs of one team at once, beside a reader and
  a writer.
- Call-offs in databases written by builds of both earlier releases.
- Odd team numbers, the calendar's first and last minutes, quotes, `#`, `$`, emoji, invisible
  characters, bytes that aren't UTF-8, and numbers at the edge of 64 bits.
- Files that were cut short, zeroed, missing or linked, a report piped into `submit`, and a full output.
- 87,600 teams, one call-off that lets 1,440 groups play, 20,000 requests that name one player, 39
  friends who each list a year of dates, and a million steps. The slowest command took 12 s.

### For the owner to decide

The program does what its notes say in each of these, but a user could be hurt. The first three are
worse because `call-off` doesn't print the groups that it lets run (open question 2 in NOTES.md).

1. **Calling off a past team can charge others for a game in the past.** Team 1 has `big` at
   2026-12-01T19:00. Cy and dee still wait for that table and time, with `add credits/cy -5`. Run in
   January, `call-off 1` prints only team 1's members. But it also forms team 2 on 2026-12-01, and
   takes cy's 5 credits. Should a call-off match requests whose times have passed?
2. **A call-off can abort a player's other sign-up before their refund can arrive.** Ann pays her only
   5 credits for team 1. She and dee also wait for chess at that time, with `add credits/ann -5` and
   `check credits/ann >= 0`. `call-off 1` aborts both chess requests for good, since `credits/ann is
   -5`. To avoid that, the lounge has to give the refund first, which README.md doesn't say.
3. **A sign-up that was sent twice under different names puts the game straight back.** Ann and bob
   are team 1, and their second requests for the same game and time are waiting. `call-off 1` prints
   `called off` for both, and makes them team 2 at that time, running those requests' steps.
4. **Writing to a hard-linked copy ruins the original.** Run `cp -al lounge copy`, submit a new team to
   `lounge`, and run `call-off 1` on `copy`. All three succeed, but the new team is lost, and every
   command on `lounge` then says `its journal has been cut short`. NOTES.md says that the files may not
   be links, but only a symbolic link is refused.
5. **An old `head` beside a newer `journal` undoes work with no warning.** Copy `head` aside, call off a
   team, and copy it back, as a restore that stopped halfway would. `teams` lists the team again, with
   exit code 0. NOTES.md says not to restore by copying over the files.
6. **Wide offers that can't be met slow every call-off, and other writers wait for it.** Beside 87,600
   teams, 500 waiting pairs who offer every quarter hour from 10:00 to 20:45 all year make a call-off
   take 6 s. README.md's 1 s is for pairs who offer one time a day.
