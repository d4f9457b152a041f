# Notes

## Rules that must always hold

1. Everyone on my team plays at the same time, which I offered. I get a role that I offered, and
   nobody else on my team has it.
2. I never play without every friend that I named.
3. If I named tables, I play on one of them. I play for at least any length that I gave.
4. No player and no table ever has two teams in the same minute. A team that's called off doesn't
   count.
5. We get the earliest start that works for all of us, table included, and we aren't left waiting if
   we could play.
6. If anyone in my group aborts, none of our writes commit.
7. Sending my transaction again never runs it twice.
8. A team is called off for all of its members or for none, and never comes back. That frees only
   what it held, and every other team keeps its players, time and table.
9. A kill or a power cut takes back nothing that was reported, and never leaves half a group or half
   a call-off.
10. Nothing that I do by command to one database changes a copy of it, even a hard-linked one.
11. A command that succeeds names every transaction that it commits or aborts, and every one that
    it skips as a repeat.

## Other rules

These are the ones that neither SPEC.md nor README.md gives.

### Groups

- Naming needn't be mutual, but every member has to be asked for by the rest: following partners
  from any member leads to all the others.
- A player may wait for any number of games, but a second waiting request for one of them refuses
  the whole script.
- Members pick roles in order of arrival, each taking the first of theirs that's free. An earlier
  member is moved to another of their roles only if a later one would otherwise have none. A team with
  room for two archers uses two role names, such as `archer1` and `archer2`.
- An abort or a cancel is final, also for the partners of a member who aborts, who are told who it was
  and why. To try again, send a transaction with a new name.
- If a step fails, no later time and no other table is tried. So `check room/$time missing` doesn't
  look for a free evening, as `using` does.
- After a call-off, a group that still can't play has none of its steps tried again.

### Times and tables

- Times are the lounge's own, with no zone. The engine never reads the clock, so a request doesn't
  expire, and a team may get a time that has passed.
- The minute at which a team ends is free, so `schedule` doesn't list it on a date at whose 00:00 it
  ends.
- An earlier start beats a favorite table. At that start, the oldest member with `using` gets their
  favorite of the tables that would do.
- No team is ever moved, either to make room or to take what a call-off has freed.

### Reports

- Unmet conditions are worked out at each report, among the partners who are already waiting. They
  come in the order of partners, times, roles and tables, with at most one for each.
- That a player isn't asked for is only said once no partner is absent. The condition about times looks
  at the whole length, and ignores tables. If several sets of members are short of roles, one is named.
- A repeat gets a notice each time that it's in the script, but its status is printed once.

### Scripts and numbers

- A name that's reused for different contents refuses the whole script. Layout and comments don't
  count as contents. `lasting 1` differs from no `lasting`, since only it is reported with an `until`.
- Names, roles, tables and keys are single words, and are compared exactly. A player and a table may
  share a name. A table that's named twice counts once, in its first place.
- No word may have a control character, even a quoted tab, or a mark that changes the direction of
  text. A comment may have such a mark.
- A carriage return may end a script's last line with no line feed after it. Two at a line's end are
  refused.
- Only the ASCII comma and the lower-case `and` and `or` are refused in a request's names, and quotes
  make no difference.
- In a step, a `$` before an ASCII letter has to begin `$time`, `$role` or `$table`, even in quotes. In
  the names of a request it's plain text. So `Ke$ha` can sign up, but can't have a key in that name.
- Numbers have 64 bits. A sum that overflows aborts, as does arithmetic on a value that's no number.
- `01` and `+1` mean team 1. A team's number that's too large for 64 bits is just one that no team has
  had.

### The database's folder

- A database exists once a submit has succeeded, even one with no transactions.
- Anyone who can write to the folder may sign up or cancel for any player.
- The folder may be a link, but `head` and `journal` may not be symbolic links.
- A report syncs the folder first, and fails if the disk does, unless the disk is just read-only.
- A write copies the whole journal, and so needs room for it, if a hard-linked copy shares that file
  or the last write was cut short. Later writes only add to it.
- If the folder is sticky and everyone can write to it (mode 1777), a write is denied while its files
  have other hard links. Nothing changes, and clearing the sticky bit ends that.
- History is never removed, and damage is never repaired. A journal is damaged if an event in it breaks
  any of rules 1 to 4, repeats an arrival, ends a transaction that isn't waiting, or calls off a team
  that's unknown or already called off. So making those rules stricter could refuse an existing
  database.
- An earlier release calls a database damaged once it holds something newer. For a release from before
  lengths and tables, that's any request that this one saved. For one from before `call-off`, it's any
  call-off.
- A script is refused for a comma, `and` or `or` in a name even if an earlier release saved that very
  request.
