# Notes

## Rules that must always hold

1. Everyone on my team plays at the same time, which I offered, and I get a role that I offered.
2. I never play without every friend that I named.
3. If anyone in my group aborts, none of our writes commit.
4. We get the earliest start that works for all of us, table included, and we aren't left waiting if
   we could play.
5. No player and no table ever has two teams in the same minute, and nobody on my team has my role.
   A team that's called off doesn't count.
6. A kill or a power cut takes back nothing that was reported, and never leaves half a group.
7. Sending my transaction again never runs it twice.
8. If I named tables, I play on one of them. I play for at least any length that I gave.
9. My team is called off for all of us or for none, even through a kill, and it never comes back.
10. Calling off a team frees only what it held. Every other team keeps its players, time and table.
11. Nothing that I do by command to one database changes a copy of it, even a hard-linked one.
12. A command that succeeds names every transaction that it commits or aborts, and every one that
    it skips as a repeat.

## Other rules

### Decided by the owner

- The partners of a member who aborts abort too, and are told who aborted and why. They don't go
  back to waiting.
- No two members play the same role. A team with room for two archers uses two role names, such as
  `archer1` and `archer2`.
- Naming needn't be mutual, but every member has to be asked for by the rest: following partners
  from any member leads to all the others. So an outsider can't delay or abort a team.
- A start isn't workable if a member has another team in any minute of the new team's length.
- A request says which of a partner's sign-ups it means by a game's name. A player may wait for any
  number of games, but has one waiting request for each.
- A team may get a time that has passed, if it's the earliest that everyone offered, even after a
  call-off. The engine never reads the clock, so a request doesn't expire.
- If several groups want the minutes that a call-off frees, the one with the oldest waiting request
  goes first, and not the one that was complete first.
- If a step fails at the earliest time, the group aborts, and no later one is tried. So
  `check room/$time missing` doesn't look for a free evening, as `using` does.
- A step can't hold a plain `$` before a letter, even in quotes. So a player named `Ke$ha` can sign
  up, but can't have a key in that name.
- Anyone who can write to the folder may sign up or cancel for any player.

### Lengths and tables

- A team plays for the longest length that any member gave, or else just for its starting minute.
  The minute at which it ends is free.
- A team takes a table only if a member has `using`, and then one that every such member named. An
  earlier start beats a favorite table. At that start, the oldest of those members gets their
  favorite of the tables that would do. If a step then fails, no other table is tried.
- A waiting or aborted group holds nothing, and no team is moved to make room.
- The two unmet conditions about time look at the whole length, and ignore tables. At most one about
  tables follows all the others.
- A table that's named twice counts once, in its first place. A player and a table may share a name.
- `lasting 1` isn't the same contents as no `lasting`, since only it is reported with an `until`.
- `schedule` lists a team on each date that it plays in, so not on the one at whose 00:00 it ends.
- Teams from before there were lengths and tables have neither, whatever keys their steps wrote.
- A release from before then can't open a database once this one has saved a request in it, and
  calls it damaged.

### Calling off a team

- A waiting group that a call-off lets play runs its steps then, on the latest values, and may abort.
  That's saved with the call-off, whole or not at all. Any refund comes later.
- A group that still can't play goes on waiting, and none of its steps is tried again.
- A team isn't moved to an earlier start or a better table that a call-off has freed.
- A team's number is read as a script's numbers are, so `01` and `+1` mean team 1. But one that's too
  large for 64 bits is just a number that no team has had.
- A release from before `call-off` can't open a database once a team in it has been called off, and
  calls it damaged.

### The rest

- Times are the lounge's own, with no zone.
- The steps before a request are also tried when it arrives. If they abort, the transaction aborts
  alone, and its partners go on waiting.
- An abort or a cancel is final. To try again, send a transaction with a new name.
- Members pick roles in order of arrival, each taking the first of theirs that's free. An earlier
  member is moved to another of their roles only if a later one would otherwise have none.
- Unmet conditions are worked out from the saved requests at each report. Times, lengths, tables and
  roles are judged among the partners who are already waiting. That a player isn't asked for is only
  said once no partner is absent. If several sets of members are short of roles, one is named.
- A syntax error, a name that's reused for different contents, or a second waiting request from one
  player for one game refuses the whole script. Layout and comments don't count as contents.
- A repeat gets a notice each time that it's in the script, but its status is printed once. If a
  notice can't be written, `submit` prints its report and exits with 3.
- Names, roles, tables and keys are single words, and are compared exactly, so `Ann` isn't `ann`. No
  word may have a control character, or a mark that changes the direction of text. A comment may have
  such a mark.
- A carriage return may end a script's last line with no line feed after it. Two at a line's end are
  refused.
- Only the ASCII comma and the lower-case `and` and `or` are refused in a request's names, even in
  quotes. A game, a transaction, a key or a value may have them.
- A saved request with such a name can still be matched, canceled and called off. Sending it again is
  refused, like any script with that name.
- In a step, a `$` before an ASCII letter has to begin `$time`, `$role` or `$table`. A `$` in the
  name of a role or a table is plain text.
- Numbers have 64 bits. A sum that overflows aborts, as does arithmetic on a value that's no number.
- A database exists once a submit has succeeded, even one with no transactions.
- A report syncs the folder first, and fails if the disk does, unless the disk is just read-only.
- Nothing is ever removed from the journal, and damage is never repaired. To back up a database that's
  in use, copy `head` first, and then `journal`.
- If the folder is renamed or replaced, a command that's running finishes on the database that it
  opened. So restore a backup by moving a folder into place, and not by copying over the files. The
  folder may be a link, but `head` and `journal` may not be symbolic links.
- A write copies the whole journal, and so needs room for it, if a hard-linked copy shares that file
  or the last write was cut short. Later writes only add to it.
- If the database's own folder is sticky and everyone can write to it (mode 1777), a write is denied
  while its files have other hard links. Nothing changes, and clearing the sticky bit ends that.
- A journal is also damaged if an event in it breaks rule 1, 2, 5 or 8, repeats an arrival, ends a
  transaction that isn't waiting, or calls off a team that's unknown or already called off. So making
  those rules stricter could refuse an existing database.
