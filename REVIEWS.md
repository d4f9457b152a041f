# Reviews

## 2027-01-07, after `call-off` (ee25bc0)

**No bug found.**

### What was tried

All of it ran through the built program.

- 600 random histories of sign-ups, repeats, cancels and call-offs, around midnight and the new year,
  against a separate model written from README.md and NOTES.md. Their 6,394 teams, 3,884 call-offs and
  1,562 groups that a call-off let run all agreed, as did `teams`, `schedule`, `values` and who was
  waiting. Roles were only checked to be offered and distinct, and the wording of aborts and unmet
  conditions wasn't compared.
- 300 call-offs killed at random moments, each with a group waiting for the table. Each was saved whole
  or not at all, and could be run again. Also four call-offs of one team at once, beside a reader and
  a writer.
- Call-offs in databases written by builds of both earlier releases.
- Odd team numbers, the calendar's first and last minutes, quotes, `#`, `$`, emoji, invisible
  characters, bytes that aren't UTF-8, and numbers at the edge of 64 bits.
- Files that were cut short, zeroed, missing or linked, a report piped into `submit`, and a full output.
- 87,600 teams, one call-off that lets 1,440 groups play, 20,000 requests that name one player, 39
  friends who each list a year of dates, and a million steps. The slowest command took 12 s.

### For the owner to decide

The program does what its notes say in each of these, but a user could be hurt. The first three are
worse because `call-off` doesn't print the groups that it lets run (open question 2 in NOTES.md).

1. **Calling off a past team can charge others for a game in the past.** Team 1 has `big` at
   2026-12-01T19:00. Cy and dee still wait for that table and time, with `add credits/cy -5`. Run in
   January, `call-off 1` prints only team 1's members. But it also forms team 2 on 2026-12-01, and
   takes cy's 5 credits. Should a call-off match requests whose times have passed?
2. **A call-off can abort a player's other sign-up before their refund can arrive.** Ann pays her only
   5 credits for team 1. She and dee also wait for chess at that time, with `add credits/ann -5` and
   `check credits/ann >= 0`. `call-off 1` aborts both chess requests for good, since `credits/ann is
   -5`. To avoid that, the lounge has to give the refund first, which README.md doesn't say.
3. **A sign-up that was sent twice under different names puts the game straight back.** Ann and bob
   are team 1, and their second requests for the same game and time are waiting. `call-off 1` prints
   `called off` for both, and makes them team 2 at that time, running those requests' steps.
4. **Writing to a hard-linked copy ruins the original.** Run `cp -al lounge copy`, submit a new team to
   `lounge`, and run `call-off 1` on `copy`. All three succeed, but the new team is lost, and every
   command on `lounge` then says `its journal has been cut short`. NOTES.md says that the files may not
   be links, but only a symbolic link is refused.
5. **An old `head` beside a newer `journal` undoes work with no warning.** Copy `head` aside, call off a
   team, and copy it back, as a restore that stopped halfway would. `teams` lists the team again, with
   exit code 0. NOTES.md says not to restore by copying over the files.
6. **Wide offers that can't be met slow every call-off, and other writers wait for it.** Beside 87,600
   teams, 500 waiting pairs who offer every quarter hour from 10:00 to 20:45 all year make a call-off
   take 6 s. README.md's 1 s is for pairs who offer one time a day.

## 2027-01-07, a second look (1a86a68)

**No bug found.** This looked where the review above didn't, and its six cases are still open.

### What was tried

All of it ran through the built program.

- 600 random histories against a new model that compares the reports word for word: who gets which
  role, who aborted and why, and all seven wordings of an unmet condition, in order. Where several sets
  of members were short of roles, any true one passed. The scripts had several transactions, repeats,
  shuffled request lines, CRLF, players named `at` or `commit`, and roles named `$time`. Their 1,083
  teams agreed, and 11,039 refused scripts left nothing behind.
- 2,220 runs with one fault each, at every call that opens, reads, writes, syncs, locks or renames: an
  I/O error, a full or read-only disk, an interruption or a kill. They covered a first submit, a group's
  commit and its abort, a cancel, a call-off and a report. Each was saved whole or not at all, reported
  nothing unsaved, and could be run again.
- Every one-bit change to a small `head` and `journal`, a script cut at every byte, and a folder with
  someone's own file named `head` or `journal`. None was misread or written over.
- Signals while reading a script or waiting for the lock, closed streams, a lost terminal, and input,
  output or a lock that stalls for 70 s. Also 200 first submits at once, to a folder that wasn't there.
- 400 backups beside a busy writer, made as NOTES.md says. Once `cp` failed, saying that `head` had been
  replaced, so check its exit code. The rest were whole, and could be written to.
- Names and keys that look like options, odd paths for the database, scripts from pipes and links,
  malformed dates and times, and UTF-16.
- A 2.3 GB journal, a ring of 2,000 players, ten years of open-ended offers, and regulars who each name
  two friends at random, so that most are in one waiting group. For 1,000 of those, `waiting` took 0.3 s
  if they offer a week, and 21 s if each lists most of a year's dates at seven times.

### For the owner to decide

None of these goes against the notes, but a user could be hurt. The first three exit with 0, and give
no warning.

1. **A comma or a capital makes a new table or role, so a real one is booked twice.** Team 1 has `big`
   from 19:00 to 21:00. A pair with `using big, corner` gets the table `big,` at 19:00, and a pair with
   `using Big` gets `Big`. Likewise `as tank, healer` puts a second tank on a team, and `as tank or
   healer` can give the role `or`. Should such words be refused, or the lounge list its tables?
2. **A second payment under the same name says `committed`, and pays nothing.** Submit `begin
   refund-ann`, `add credits/ann 5`, `commit` for one called-off game, and later for another. Both print
   `refund-ann: committed`, but ann has 5 credits and not 10. Rule 7 needs that. Should the report say
   that the transaction had already arrived?
3. **A comment hides the lines after it if they end in a bare carriage return.** A script with only
   those line endings is refused, unless it begins with a comment. Then it runs nothing and prints
   nothing. With one stray, as in `add n -5 # fee\rcheck n >= 0`, the check is skipped and `n` commits
   as -5. Should a comment with a control character be refused, as a word is?
4. **A friend who is being paid for can abort for good.** Ann waits with `add credits/bob 5`. Bob has no
   credits, and arrives with `add credits/bob -5` and `check credits/bob >= 0` before his request. He
   aborts alone and ann goes on waiting, though every step would pass in the group, where she runs
   first. With those steps after his request, both commit. Only NOTES.md says that the steps before a
   request are also tried alone.
