# Notes

## Open questions about the spec

- **What happens to the partners of a member who aborts?** They abort too, and are told who aborted
  and why. They could go back to waiting instead, but then their writes might commit later, and the
  spec says that they don't.
- **May two members play the same role?** No, since otherwise there would be nothing to agree on.
  A team with room for two archers uses two role names, such as `archer1` and `archer2`.
- **Does naming have to be mutual?** Not directly, but every member has to be asked for by the rest:
  following partners from any member leads to all the others. So an outsider can't delay or abort a
  team by naming one of its members.
- **Is a time workable if a member already has a team then?** No. Times are starting times and have
  no length, so only the very same time is ruled out.
- **How does a request say which of a partner's sign-ups it means?** By a game's name. A player may
  wait for any number of games, but has one waiting request for each.
- **May a team get a time that has passed?** Yes, if it's the earliest that everyone offered. The
  engine never reads the clock, so a request doesn't expire. Skipping past times would need the
  lounge's time zone.
- **If a step fails at the earliest time, is a later one tried?** No, the group aborts. So
  `check room/$time missing` aborts when the room is taken, and doesn't look for a free evening.
- **Should a step be able to hold a plain `$` before a letter?** It can't today, even in quotes, so a
  player named `Ke$ha` can sign up, but can't have a key in that name. An escape such as `$$` would
  change what some scripts mean.
- **Who may sign up or cancel for a player?** Anyone who can write to the folder. Players aren't
  authenticated.

## Rules that must always hold

1. Everyone on my team plays at the same time, which I offered, and I get a role that I offered.
2. I never play without every friend that I named.
3. If anyone in my group aborts, none of our writes commit.
4. We get the earliest time that works for all of us, and we aren't left waiting if we could play.
5. I'm never on two teams at the same time, and nobody on my team has my role.
6. A kill or a power cut takes back nothing that was reported, and never leaves half a group.
7. Sending my transaction again never runs it twice.

## Other rules

- Times are the lounge's own, with no zone.
- The steps before a request are also tried when it arrives. If they abort, the transaction aborts
  alone, and its partners go on waiting.
- An abort or a cancel is final. To try again, send a transaction with a new name.
- Members pick roles in order of arrival, each taking the first of theirs that's free. An earlier
  member is moved to another of their roles only if a later one would otherwise have none.
- Unmet conditions are worked out from the saved requests at each report. Times and roles are judged
  among the partners who are already waiting. That a player isn't asked for is only said once no
  partner is absent. If several sets of members are short of roles, one of them is named.
- A syntax error, a name that's reused for different contents, or a second waiting request from one
  player for one game refuses the whole script. Layout and comments don't count as contents.
- Names, roles and keys are single words, and are compared exactly, so `Ann` isn't `ann`. No word
  may have a control character.
- In a step, a `$` before an ASCII letter has to begin `$time` or `$role`.
- Numbers have 64 bits. A sum that overflows aborts, as does arithmetic on a value that's no number.
- A database exists once a submit has succeeded, even one with no transactions.
- A report syncs the folder first, and fails if the disk does, unless the disk is just read-only.
- Nothing is ever removed from the journal, and damage is never repaired. To back up a database that's
  in use, copy `head` first, and then `journal`.
- If the folder is renamed or replaced, a command that's running finishes on the database that it
  opened. So restore a backup by moving a folder into place, and not by copying over the files. The
  folder may be a link, but `head` and `journal` may not.
- A journal is also damaged if an event in it breaks rule 1, 2 or 5, repeats an arrival, or ends a
  transaction that isn't waiting. So making those rules stricter could refuse an existing database.
