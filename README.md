# Commit If My Friends Do

`entangle` signs up the regulars of a gaming lounge for teams, on terms such as "any evening next
week that Bob and Cy also play". Each sign-up is a small transaction, which may also pay a fee or
record a seat. It waits until all the friends that it names have signed up on terms that fit. The
program then picks the earliest time that suits them all, a role for each and a table if they want
one, and commits all of their transactions or none. It keeps everything in a folder, which survives
kills and power cuts.

## Try it

Build the program with `stet build -o tmp/entangle`. In this example, Ann and Bob sign up for a
raid, and wait for Cy. When Cy signs up the team forms, and only then does Ann pay. The first
command makes the database, in a folder named `lounge`.

```console
$ tmp/entangle lounge submit <<'END'
begin opening
  set credits/ann 10
commit

begin ann-raid
  add credits/ann -5
  check credits/ann >= 0
  request raid for ann
    with bob cy
    on 2027-01-11..2027-01-17 at 19:00 20:00  # any evening that week
    as tank healer
  set plays/ann/$time $role
commit

begin bob-raid
  request raid for bob
    with ann
    on 2027-01-13 2027-01-15 at 20:00
    as tank
commit
END
opening: committed
ann-raid: waiting
  no request for raid is waiting from cy
bob-raid: waiting
  no request for raid is waiting from cy
$ tmp/entangle lounge submit <<'END'
begin cy-raid
  request raid for cy
    with ann bob
    on 2027-01-12..2027-01-31 at 20:00
    as healer bard
    lasting 150
    using big corner
commit
END
ann-raid: committed on team 1, as healer at 2027-01-13T20:00 until 22:30 on big
bob-raid: committed on team 1, as tank at 2027-01-13T20:00 until 22:30 on big
cy-raid: committed on team 1, as bard at 2027-01-13T20:00 until 22:30 on big
$ tmp/entangle lounge teams
team 1 plays raid at 2027-01-13T20:00 until 22:30 on big: ann as healer, bob as tank, cy as bard
$ tmp/entangle lounge values
credits/ann = 5
plays/ann/2027-01-13T20:00 = healer
```

## Writing a script

A script is a list of transactions, each of which runs from `begin NAME` to `commit`. Words are
quoted as in a shell, and `#` starts a comment. A transaction can have these lines:

| Line | What it does |
|-|-|
| `set KEY VALUE`, `delete KEY` | Writes or removes a value. |
| `add KEY NUMBER` | Adds to a whole number. A missing key counts as 0. |
| `check KEY >= NUMBER` | Aborts unless that holds. There are also `<`, `<=`, `==`, `!=` and `>`. |
| `check KEY is VALUE`, `check KEY exists`, `check KEY missing` | The same, for any value. |
| `abort "REASON"` | Aborts. |
| `request GAME for PLAYER` | Waits for a team. The lines below follow it, in any order. |
| `with PLAYER...` | Names partners, all of whom have to request the same game. |
| `on DAYS... at TIME...` | Offers each time on each day. DAYS is a date, or `FIRST..LAST`. |
| `as ROLE...` | Offers roles, with the favorite first. No two members get the same one. |
| `lasting MINUTES` | Optional. Asks to play for at least this long, from 1 to 1440. |
| `using TABLE...` | Optional. Asks for one of these tables, with the favorite first. |

A transaction has at most one request, and with none it runs at once. All of a request's lines but
`lasting` may repeat. After the request, `$time` and `$role` stand for what the group agreed on, and
so does `$table` if the request has `using`.

A team plays for the longest length that a member gave, or else for one minute. It gets the earliest
offered start at which its members are free for all that time. If any of them has `using`, a table
that each of those named has to be free too. Otherwise the team takes no table.

A waiting transaction holds nothing and has written nothing. When its group matches, each member
runs from its first step on the latest values, oldest member first. If any of them aborts, they all
do.

A script with a mistake in it is refused whole, and none of it runs. Lines end in LF or CRLF, and
tabs may go between words and in comments. Any other control character or Unicode line break is a
mistake, even in a comment. So is a player, partner, role or table that has a comma in it, or is
`and` or `or`, since names are separated by spaces alone. NOTES.md has the finer rules.

## Commands

| `entangle DB …` | What it does |
|-|-|
| `submit [SCRIPT]` | Runs a script, from a file or standard input. It makes the database if needed. |
| `cancel NAME` | Withdraws a waiting transaction. Its partners go on waiting. |
| `call-off NUMBER` | Calls off a whole team for good, and prints its members and the groups that ran. |
| `teams` | Lists the teams that have formed, and haven't been called off. |
| `schedule DAY` | Lists those that play in any minute of a date, by start and then by number. |
| `waiting` | Lists the waiting transactions, each with its unmet conditions. |
| `status [NAME...]` | Says how transactions stand, and why they aborted. |
| `get KEY`, `values [PREFIX]` | Print committed values. |

Commands may run at the same time. Each is saved whole or not at all, before it prints anything. If
one is interrupted, run it again. A transaction whose name has already arrived is only reported, and
`submit` says so on standard error, in the script's order:

    entangle: refund-ann had already arrived, and wasn't run again

Calling off a team frees its players and its table, and its members then read
`called off, was on team 1, …`. What their steps wrote isn't undone, and no team's number changes or
is used again. Groups that were waiting for those minutes are matched at once, beginning with the
one that has the oldest request. After the team's members, `call-off` prints everyone whom it
committed or aborted, group by group as they ran, and oldest first within each. Calling off the team
again prints only its members, so if the first report was lost, look at `status`.

| Exit code | What it means |
|-|-|
| 0 | The command was carried out, even if a transaction aborted. |
| 1 | A script or a cancel was refused, or a name, a key or a team is unknown. |
| 2 | The command line is wrong. |
| 3 | A file can't be read or written, the database is missing or damaged, or output was lost. |

If `submit` can't write its notice of a repeat, it still prints its report, and exits with 3.

## What to watch out for

**If a friend pays for you, put your payment after your request.** The steps before a request are
also tried alone, when the transaction arrives, and your friend's steps haven't run by then. If
yours fail, you abort for good, and your partners go on waiting. Your friend also has to sign up
first, since the oldest member runs first.

**Give each new payment a name of its own.** If you send the same refund twice under one name, both
are reported as committed, but only the first is paid.

**Spell each table and role the same way every time.** The program has no list of them, so any new
spelling is a new one. `Big` isn't `big`, and two teams can get one real table that way.

**Before you call off a team, give any refund, and cancel stale or doubled requests.** Waiting
groups are matched at once, even if their time has passed. So a player may abort for want of the
refund, or be booked and charged for a game that they no longer want.

**Cancel wide offers that can't be met.** Every call-off searches the offers of every waiting group
again. Such groups make each call-off take seconds, and other writers wait for it.

## Backing up and restoring

A database is a folder with two files. `journal` has its history, and `head` says how much of that
is committed. You can back it up while it's in use, so long as you copy `head` first. If `cp` fails
because `head` was replaced just then, start again.

```sh
mkdir -p backup && cp lounge/head backup/ && cp lounge/journal backup/
```

Use a new folder for each backup. A copy is a database of its own, even one that's made of hard
links, which have to be made in the same order.

To restore a backup, stop sending commands, and move a whole folder into the database's place. A
command that's still running finishes on the database that it opened.

```sh
cp -R backup restored && mv lounge lounge-before && mv restored lounge
```

Never copy over a database's files. A command that's running could mix the two databases, and any
hard-linked copy would be written over too. And if the copy stops halfway, an old `head` beside a
newer `journal` undoes the later work with no warning.

## How long it takes

Every command reads the whole history into memory, and groups are meant to be small. Here, a full
year means twenty tables that are booked every hour from 10:00 to 22:00, which makes 87,600 teams.

| Job | About |
|-|-|
| Reading a history of 120,000 transactions | 0.2 s |
| A sign-up, beside a full year | 0.5 s |
| The same, for a pair who offer every minute of that year and find none free | 3 s |
| `call-off` or `waiting`, beside a full year and 2,000 waiting pairs who offer one time a day | 1 s |
| The same, with 500 waiting pairs who offer every quarter hour of that year's opening hours | 6 s |
| Reporting on a waiting group of 200, if each member offers as many roles | 1 s |
| The same, for a group of 500 | 20 s |

The search for a time grows with the number of starts offered, times the number of tables named.

## What's proved, and what's only tested

`stet prove` checks the proofs, and `stet test --scripts` runs the tests.

### Proved

The proofs are about the engine's decisions, and not about reading a script, writing files or
printing a report. They don't rule out a crash. Most of the claims are in src/database.stet.

- **You get what you asked for.** Your whole team plays your game at one time that you offered, with
  every friend that you named. You have a role that you offered, and no teammate has it. You play
  for at least any length that you gave, and on one of any tables that you named. A sign-up never
  commits without a team.
- **Nobody is booked twice.** No player and no table has two teams in the same minute, unless one
  was called off. They count as busy in just the minutes of their teams that are still on.
- **You get the earliest time** at which all of you, and a table if you need one, are free when the
  team forms. The team takes a length or a table only if a member asked for it.
- **You aren't left waiting if you could play,** after any submit, cancel or call-off, so long as
  nobody was before. That's so in a new database. Each reason that's found for a wait is true.
- **A group commits or aborts as one.** If it commits, every step of every member has passed, and
  the values are just what those steps leave. It only aborts if a step fails, and then no value
  changes and no team forms. A submitted transaction changes no other that's outside its group.
- **Nothing runs twice.** Sending a transaction again changes nothing. The engine refuses one just
  if a different one has its name, or its player is already waiting for that game.
- **What has ended stays as it ended.** A team keeps its number, members, time and table, and one
  that's called off never comes back. A cancel changes only the waiting transaction that it names.
- **A call-off frees just what that team held.** It calls off the whole team and no other, and
  nothing else calls off a team. Its only other effect is that waiting groups run, one after
  another, by the rules above. It's refused just if no team has had that number, and neither a
  refusal nor a second call-off changes anything.
- **What's handed over to be saved is the whole change.** Replaying those records gives the very
  same state, and each record's bytes, taken alone, read back as that record.

### Checked each time that a database is opened

Every command checks the journal's size and checksum, and refuses the database as damaged if either
is wrong. It does the same if a saved team isn't what its members asked for, or is booked twice, so
those two rules hold whatever the journal says. It doesn't check again that a time was the earliest,
that a team took no more than was asked for, that the writes were right, or that nobody was left
waiting.

### Only tested

- Changes all reach the journal and are read back from it, and no part of a refused script is saved.
- Kills, power cuts, a failing disk and simultaneous commands lose nothing that was reported, and
  never leave part of a group or of a call-off. These are simulated, as are replaced folders and
  hard-linked copies. test/kills.sh also kills the real program.
- Scripts, dates and command lines are read correctly, and so are databases from earlier releases.
- `$time`, `$role` and `$table` are filled in correctly. The proofs are about a step after that's
  done.
- A group has no outsider, who could delay or abort it.
- The engine makes the right choice where several would be valid. Members run and pick roles oldest
  first, the oldest member with tables gets their favorite, an abort names the right member and
  reason, and the group with the oldest request goes first after a call-off.
- The reports are right. A command names everyone whom it commits or aborts, and every repeat. Lists
  have the right teams and transactions, no reason for a wait is left out or out of order, and
  numbers, times, tables, roles and call-offs are printed as they're kept.
- `cancel` refuses a member of a team, even one that's called off.
- A team with no length plays for just one minute.
- Long lists of dates and times are matched quickly, even beside a full year.

To test who's in a group, the engine's choices and the reports, random weeks of sign-ups and
call-offs are compared with a slow model that tries every subset of the requests (src/model.tests).
The tests in src/main.tests and src/commands/ run whole commands on a simulated machine.
