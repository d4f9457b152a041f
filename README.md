# Commit If My Friends Do

`entangle` is a storage engine for entangled transactions. Each one pauses at a request that names
its partners, times and roles. Once all the partners are waiting and their terms fit, the engine
picks the earliest shared time, a role for each and a table if they want one, runs their remaining
steps, and commits them all or none. Teams, waiting requests and values are kept in a folder, and
survive kills and power cuts.

## Try it

Build it with `stet build -o tmp/entangle`, and then:

```console
$ tmp/entangle lounge submit <<'END'
begin opening
  set credits/ann 10
commit

begin ann-raid
  add credits/ann -5
  check credits/ann >= 0
  request raid for ann
    with bob cy
    on 2027-01-11..2027-01-17 at 19:00 20:00  # any evening that week
    as tank healer
  set plays/ann/$time $role
commit

begin bob-raid
  request raid for bob
    with ann
    on 2027-01-13 2027-01-15 at 20:00
    as tank
commit
END
opening: committed
ann-raid: waiting
  no request for raid is waiting from cy
bob-raid: waiting
  no request for raid is waiting from cy
$ tmp/entangle lounge submit <<'END'
begin cy-raid
  request raid for cy
    with ann bob
    on 2027-01-12..2027-01-31 at 20:00
    as healer bard
    lasting 150
    using big corner
commit
END
ann-raid: committed on team 1, as healer at 2027-01-13T20:00 until 22:30 on big
bob-raid: committed on team 1, as tank at 2027-01-13T20:00 until 22:30 on big
cy-raid: committed on team 1, as bard at 2027-01-13T20:00 until 22:30 on big
$ tmp/entangle lounge teams
team 1 plays raid at 2027-01-13T20:00 until 22:30 on big: ann as healer, bob as tank, cy as bard
$ tmp/entangle lounge values
credits/ann = 5
plays/ann/2027-01-13T20:00 = healer
```

## Commands

| `entangle DB …` | What it does |
|-|-|
| `submit [SCRIPT]` | Runs a script, from a file or standard input. It makes the database if needed. |
| `cancel NAME` | Withdraws a waiting transaction. Its partners go on waiting. |
| `call-off NUMBER` | Calls off a whole team for good, and prints its members and the groups that ran. |
| `teams` | Lists the teams that have formed, and haven't been called off. |
| `schedule DAY` | Lists those that play in any minute of a date, by start and then by number. |
| `waiting` | Lists the waiting transactions, each with its unmet conditions. |
| `status [NAME...]` | Says how transactions stand, and why they aborted. |
| `get KEY`, `values [PREFIX]` | Print committed values. |

Calling off a team frees its players and its table, and its members then read `called off, was on
team 1, …`. What their steps wrote isn't undone, and no team's number changes or is used again. Groups
that were waiting for those minutes are matched at once, beginning with the one that has the oldest
request, and even if the time has passed. After the team's members, `call-off` prints everyone whom it
committed or aborted, group by group as they ran, and oldest first within each. Calling off the team
again prints only its members, so if the first report was lost, look at `status`.

**Before you call off a team, give any refund, and cancel stale or doubled requests.** Otherwise a
waiting player may abort for want of the refund, or be booked and charged for a game that they no
longer want.

Commands may run at the same time. Each is saved whole or not at all, before it prints anything. If
one is interrupted, run it again: a transaction that has already arrived is only reported, and so is
a team that has already been called off. So give each new payment a name of its own. `submit` names the
transactions that it skips on standard error, in the script's order:

    entangle: refund-ann had already arrived, and wasn't run again

A copy of the folder is a database of its own, even one that's made of hard links, as by `cp -al`. If
the original is in use, copy `head` before `journal`.

The exit code is 0 if the command was carried out, even if a transaction aborted. It's 1 for a
refused script or cancel, or an unknown name, key or team, 2 for a wrong command line, and 3 if a file
can't be read or written, a report or a notice is lost, or the database is missing or damaged.

## Scripts

A transaction runs from `begin NAME` to `commit`, and its name can be used once in a database. Words
are quoted as in a shell, and `#` starts a comment. Lines end in LF or CRLF. The whole script is
refused if it has any other control character or Unicode line break, even in a comment. But tabs are
fine there, and between words.

| Line | What it does |
|-|-|
| `set KEY VALUE`, `delete KEY` | Writes or removes a value. |
| `add KEY NUMBER` | Adds to a whole number. A missing key counts as 0. |
| `check KEY >= NUMBER` | Aborts unless that holds. There are also `<`, `<=`, `==`, `!=` and `>`. |
| `check KEY is VALUE`, `check KEY exists`, `check KEY missing` | The same, for any value. |
| `abort "REASON"` | Aborts. |
| `request GAME for PLAYER` | Waits for a team. The lines below follow it, in any order. |
| `with PLAYER...` | Names partners, all of whom have to request the same game. |
| `on DAYS... at TIME...` | Offers each time on each day. DAYS is a date, or `FIRST..LAST`. |
| `as ROLE...` | Offers roles, with the favorite first. No two members get the same one. |
| `lasting MINUTES` | Optional. Asks to play for at least this long, from 1 to 1440. |
| `using TABLE...` | Optional. Asks for one of these tables, with the favorite first. |

All of a request's lines but `lasting` may repeat. A team plays for the longest length that a member
gave, or else for one minute. It gets the earliest offered start at which its members are free for
all that time. If any of them has `using`, a table that each of those named has to be free too.

Separate names with spaces. The whole script is refused if a player, partner, role or table has a comma
in it, or is `and` or `or`. **Any new spelling is a new table or role,** since the engine has no list
of them. So `Big` isn't `big`, and two teams can get one real table that way.

A transaction has at most one request, and with none it runs at once. After the request, `$time` and
`$role` stand for what the group agreed on, and so does `$table` if the request has `using`. A
waiting transaction holds no locks and has written nothing. When its group matches, each member runs
from its first step on the latest values, oldest member first. If any of them aborts, they all do.
NOTES.md has the finer rules.

Every command reads the whole history into memory, which takes about 0.2 s for 120,000 transactions.
Groups are meant to be small. Reporting on a waiting group takes up to 1 s for 200 members, and 20 s
for 500, if each offers as many roles. With twenty tables booked hourly for a year (87,600 teams), a
sign-up takes about 0.5 s. Its search grows with the starts offered times the tables named, and takes
about 3 s for a pair who offer every minute of that year and find none free. A call-off looks
at every waiting group, so it takes as long as `waiting` does, and other writers wait for it. That's
about 1 s beside that year's bookings and 2,000 waiting pairs.

## What's proved, and what's tested

### Proved

The proofs are about the engine in memory, for transactions as it has read them. They cover the
calls that return, so they don't rule out a panic. Most of the claims are on `Database` and its
`submit`, `cancel` and `call_off`, in src/database.stet, and src/database_rules.stet defines their
terms. Three things go for all the rules below:

- A team that's called off holds no player and no table.
- Each step after a request is first rewritten, to fill in any `$time`, `$role` and `$table`. The
  proofs are about the rewritten steps. That they still say what the script said is only tested.
- A group has every partner that its members named. That it has no outsider, who could delay or abort
  it, is only tested.

Of every team, whether it has just formed or was read back from the journal:

- Each member asked for the team's game, offered its one time, and has a role that they offered and
  that no teammate has. Every partner that they named is on the team.
- It plays for at least each length that a member gave, and on a table that's named by each member
  who named any.
- No player and no table has two teams in the same minute.
- A transaction with a request only commits on a team.
- A team keeps its number, members, time and table, and one that's called off stays so. Apart from
  that, a transaction that has ended stays as it ended.
- A player or a table counts as busy in just the minutes of its teams. So a call-off frees all that
  its team held, and nothing else.

Of each transaction that's submitted:

- If it forms a team, the team has a length only if a member gave that one, and a table only if a
  member named any.
- That team gets the earliest start that works when it forms: one that every member offered, and from
  which they, and a table if they need one, are free for the whole length.
- If it commits, every step of every member has passed, and the values are just what those steps
  leave when they run in order, with `set`, `add`, `delete` and `check` as described above.
- It only aborts if a step of its own fails, or one of its group's does at their earliest start.
  Then no value changes and no team forms.
- All the members of a group end the same way, and no other transaction changes.
- If its name has been used before, nothing changes, and it's refused if any part differs. The engine
  only refuses one other kind of transaction: one whose player is already waiting for that game.

Of each call-off:

- It's refused just if no team has had that number, and then nothing changes. Calling off the same
  team again changes nothing either.
- It calls off that whole team and no other. No submit or cancel calls off any.
- All else that happens is that waiting groups run their steps, one after another, each at its earliest
  start. Each commits whole if all its steps pass, and otherwise aborts whole. No other value changes.

A cancel changes only the transaction that it names. And of each submit, cancel and call-off:

- It leaves nobody waiting who could play, if nobody was before, as in a new database. Requests could
  play if they have all their partners, a role each and a start that works.
- Its changes are handed over to be saved as events, which replay to the very same state. Each event's
  bytes, taken alone, read back as that event.

Each unmet condition that's found for a group is true of it: a partner is absent, some members don't
ask for the player, no time suits them all, some members outnumber the roles that they offer, the
members with tables share none, or no shared table is free at a time that suits them all.

### Checked at run time

Every command checks the journal's size and checksum. It also checks each event as it's replayed,
which is why the rules about teams hold whatever the journal says. A database that fails either is
refused as damaged. Replay doesn't check again that a time was the earliest, that a team took no more
than was asked for, that the writes were right, or that nobody was left waiting who could play.

### Only tested

- That the events all reach the journal and are read back from it, and that no part of a refused
  script is saved.
- That kills, power cuts, a failing disk and simultaneous commands lose nothing that was reported, and
  never leave part of a group or of a call-off. These are simulated, as is a folder that's replaced
  during a command. test/kills.sh kills the real program's submits.
- That writing to a database leaves its hard-linked copies as they were.
- The engine's choices: that members run and pick roles oldest first, that the oldest member with
  tables gets their favorite, which member and reason an abort names, and which waiting group goes
  first after a call-off.
- The text of the reports: that a command names everyone whom it commits or aborts and every repeat
  that it skips, who else is listed, which teams are in `teams` and on a day's schedule, who is said
  to be called off, that no unmet condition is left out or out of order, and that teams, times,
  tables and roles are printed as they're kept.
- Reading scripts, dates and teams' numbers, and reading databases that earlier releases wrote.
- That `cancel` refuses a member of a team, even one that's called off.
- That a team with no length plays for just one minute.
- That long lists of dates and times are matched quickly, even beside a year of bookings.

To test who's in a group, the engine's choices and the reports, random weeks of sign-ups and call-offs
are compared with a model that tries every subset of the requests (src/model.tests). Some of the weeks
are also run through the commands.
