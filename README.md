# Commit If My Friends Do

`entangle` is a storage engine for entangled transactions. Each one pauses at a request that names
its partners, times and roles. Once all the partners are waiting and their terms fit, the engine
picks the earliest shared time and a role for each, runs their remaining steps, and commits them all
or none. Teams, waiting requests and values are kept in a folder, and survive kills and power cuts.

## Try it

Build it with `stet build -o tmp/entangle`, and then:

```console
$ tmp/entangle lounge submit <<'END'
begin opening
  set credits/ann 10
commit

begin ann-raid
  add credits/ann -5
  check credits/ann >= 0
  request raid for ann
    with bob cy
    on 2027-01-11..2027-01-17 at 19:00 20:00  # any evening that week
    as tank healer
  set plays/ann/$time $role
commit

begin bob-raid
  request raid for bob
    with ann
    on 2027-01-13 2027-01-15 at 20:00
    as tank
commit
END
opening: committed
ann-raid: waiting
  no request for raid is waiting from cy
bob-raid: waiting
  no request for raid is waiting from cy
$ tmp/entangle lounge submit <<'END'
begin cy-raid
  request raid for cy
    with ann bob
    on 2027-01-12..2027-01-31 at 20:00
    as healer bard
commit
END
ann-raid: committed on team 1, as healer at 2027-01-13T20:00
bob-raid: committed on team 1, as tank at 2027-01-13T20:00
cy-raid: committed on team 1, as bard at 2027-01-13T20:00
$ tmp/entangle lounge teams
team 1 plays raid at 2027-01-13T20:00: ann as healer, bob as tank, cy as bard
$ tmp/entangle lounge values
credits/ann = 5
plays/ann/2027-01-13T20:00 = healer
```

## Commands

| `entangle DB …` | What it does |
|-|-|
| `submit [SCRIPT]` | Runs a script, from a file or standard input. It makes the folder DB if needed. |
| `cancel NAME` | Withdraws a waiting transaction. Its partners go on waiting. |
| `teams` | Lists the teams that have formed. |
| `waiting` | Lists the waiting transactions, each with its unmet conditions. |
| `status [NAME...]` | Says how transactions stand, and why they aborted. |
| `get KEY`, `values [PREFIX]` | Print committed values. |

Commands may run at the same time. Each is saved whole or not at all, before it prints anything. If
one is interrupted, run it again: a transaction that has already arrived is only reported.

The exit code is 0 if the command was carried out, even if a transaction aborted. It's 1 for a
refused script or cancel, or an unknown name or key, 2 for a wrong command line, and 3 if a file
can't be read or written, or the database is missing or damaged.

## Scripts

A transaction runs from `begin NAME` to `commit`, and its name can be used once in a database. Words
are quoted as in a shell, and `#` starts a comment.

| Line | What it does |
|-|-|
| `set KEY VALUE`, `delete KEY` | Writes or removes a value. |
| `add KEY NUMBER` | Adds to a whole number. A missing key counts as 0. |
| `check KEY >= NUMBER` | Aborts unless that holds. There are also `<`, `<=`, `==`, `!=` and `>`. |
| `check KEY is VALUE`, `check KEY exists`, `check KEY missing` | The same, for any value. |
| `abort "REASON"` | Aborts. |
| `request GAME for PLAYER` | Waits for a team. The three lines below follow it, and may repeat. |
| `with PLAYER...` | Names partners, all of whom have to request the same game. |
| `on DAYS... at TIME...` | Offers each time on each day. DAYS is a date, or `FIRST..LAST`. |
| `as ROLE...` | Offers roles, with the favorite first. No two members get the same one. |

A transaction has at most one request, and with none it runs at once. After the request, `$time` and
`$role` stand for what the group agreed on. A waiting transaction holds no locks and has written
nothing. When its group matches, each member runs from its first step on the latest values, oldest
member first. If any of them aborts, they all do. NOTES.md has the finer rules.

Every command reads the whole history into memory, which takes about 0.2 s for 120,000 transactions.
Groups are meant to be small: reporting on a waiting group of 200 takes 0.2 s, and on one of 500, 5 s.

## What's proved, and what's tested

These are proved of what the engine decides, for requests as it has read them:

- Every member of a committed team has the team's one time, which they offered, and a role that they
  offered and that no teammate has. Every partner that they named is on the team.
- No earlier time was offered by all of them and free for all of them.
- Nobody is put on a team at the time of another team of theirs.
- If a step aborts, the committed values don't change, and no commit is recorded.
- A transaction whose name has already arrived changes nothing.

These are only tested:

- That a group which can play is found and commits with the right writes, and that no outsider joins
  it. Random weeks of sign-ups are compared with a model that tries every subset of the requests.
- That kills, power cuts, a failing disk and simultaneous commands lose nothing that was confirmed,
  and never leave part of a group. These are simulated, and test/kills.sh kills the real program.
- Reading scripts, what each step does, and the reports, including their unmet conditions.

The journal's size and checksum are checked by every command, which refuses a damaged database.
