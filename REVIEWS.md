# Reviews

## 2027-01-07, at 58a75ce (after `HERE`)
**No bug found.**

### What was tried
These ran on the built server, except that a new date and a slow or failing sync were simulated.

- About 50,000 random settings, calls and previews near clock changes, with 83 stops and kills. Every
  reply agreed with a model that was written for this review.
- 23,000 local times around gaps and overlaps in every zone, from 1995 to 8999, against Python's
  zoneinfo. All agreed except in 15 zone names (in Canada, Cuba, Moldova, Morocco and Western Sahara)
  from 2026 on. That looks like newer zone rules, since the program has 2026f and Python had 2025b.
- Odd zones, times, periods, caps and callers, the longest devices in the log, a request that's cut
  off before its newline, a colleague's token, and a `HERE` that runs out just after a kill.
- 150 trunks racing for one cap, callers who hang up at once, and a kill or a stop while busy. No
  callee was rung over their cap, and each `RING` that was sent had been counted and logged.
- 1,200 strangers on a full server, and 200 clients that never read. Signed-in trunks went on.
- Data files that were cut short, damaged, missing, replaced while in use, reached through a link,
  opened twice or unable to grow. The server kept its data or said what was wrong. After a kill, a
  data file that's cut in half opens with just the changes before the cut, and one warning.
- A log file that can't grow, and a log reader that restarts. The lost lines were counted.

### For the owner to decide
README.md or NOTES.md allows each of these, but each could hurt a user. All were seen. Worst first:

1. **`HERE` gets `OK` and then doesn't ring during do-not-disturb,** though the ticket says "whatever
   the hour". With `BREAKTHROUGH ann pager` and `HERE ann 2099-01-01T00:00 room12`, a call then gets
   `RING pager`. This is the first open question in NOTES.md.
2. **Anyone's calls can use up the cap that an urgent caller needs.** With `CAP cy 2 86400`, bo's token
   sends `CALL cy x` twice during do-not-disturb, and learns cy's breakthrough device. Then
   `CALL cy mum` gets `BUSY cap 86400`, even with `CALLER cy mum allow`.
3. **A removed callee's token works for the next callee of that name.** After `REMOVE bo` and
   `ADD bo UTC`, the old token's `SHOW bo` lists the new bo's settings. A guest house may reuse names.
4. **Two tokens can lock out the trunk.** With room for 448, ann and bo hold 224 connections each, and
   the trunk gets `ERR full`.
5. **A colleague's divert gets round do-not-disturb and the cap.** After `DIVERT bo desk`, where desk is
   ann's phone, `CALL bo 1` gets `DIVERT desk unavailable` during ann's do-not-disturb.
6. **A phone that forwards to its own callee is rung again.** `CALL ann 1 desk` gets `RING desk`, though
   desk is in the `via`. Only the callee's name there is a loop, so this one goes on until a cap is full.
7. **Disk trouble stops calls.** While the data can't grow, a call that would ring gets `ERR down`, and
   isn't diverted. After a failed sync, one gets `ERR unsure` and has no `routed` line, but may still
   count: with `CAP ann 1 3600` the next call got `BUSY cap 3569`, though nothing had rung. A kill can
   also count a call that's neither answered nor logged. A slow disk gave a `RING` 3 seconds into
   do-not-disturb.
8. **A wrong date frees rings, or brings `HERE` back.** With `CAP ann 1 3600`, a date that's put two hours
   ahead during a restart lets a second call ring at once. A `HERE` that ran out 10 minutes ago rings
   again once the date is set back 15.
9. **The redial cap forgets a caller after 1,000 other rings.** With `REDIAL d 1 86400`, the same caller
   then rings again that day.
10. **A `HERE` that has run out still blocks a divert.** After `HERE ann 2020-01-01T00:00 room12`,
    `DIVERT ann room12` gets `ERR own_device`. This is the second open question in NOTES.md.

## 2027-01-07, at 9a19516 (a second look, where the first didn't go)
**No bug found.**

### What was tried
These all ran on the built server, with the real clock and disk.

- Data from four earlier builds, each stopped and each killed, and one folder taken through all five
  builds in turn. Settings and counts were kept. A build that refused some data said why, and left it
  usable.
- 400 random callees whose `SHOW` was sent back, to them and to a new callee. The settings and 8,000
  previews were the same, and so was a preview of each instant that `PREVIEW` gave.
- About 2 million requests on each of three connections, with no growth in memory and one log line
  for each call. Also lines split across packets for 100 seconds, a half-closed connection, and
  do-not-disturb that began during a stream of calls.
- An office at every limit. The slowest call took 0.6 seconds, even while one token sent requests on
  100 connections. Kills during its last save and then during its start lost nothing that was checked.
- 150 copies of the data folder, made during changes. Each opened with the last confirmed change.
- A log on a paused terminal, on an unread socket and on a closed standard error. Calls went on.
- Quotes, backslashes and control bytes in the log, odd `TOKENS`, and SIGINT and SIGHUP.

### For the owner to decide
README.md or NOTES.md allows each of these, and none is in the list above. All were seen. Worst first:

1. **A `FOLLOW` can remove do-not-disturb without a word.** After `DND ann night daily 22:00-07:00`,
   `FOLLOW ann night fri 18:00-20:00 mobile` gets `OK` and replaces it, since the names are the same.
   With an all-day rule for desk, a preview of 23:00 on a Monday then gives desk in place of pager.
2. **An empty line costs a trunk its connection.** After a blank keepalive, as SIP equipment sends, the
   reply is `ERR unknown`, and the `CALL` that follows it gets no answer. A call with an empty caller
   ID gets `ERR arguments`, and neither rings nor is diverted.
3. **Someone with no token can keep phones from signing in.** With room for 448, a stranger opened up
   to 200 connections a second, sent a bad token on each and kept sending bytes. 26 of 40 good
   sign-ins got `ERR full`. One token does much the same with connections that the server is closing.
   A trunk that was already signed in went on.
4. **Different callers can count as one.** With `REDIAL ann 1 3600`, `CALL ann John Doe` is turned away
   after `CALL ann John Smith`, since a space ends a caller. So is the second of two whose IDs begin
   with the same 16 Cyrillic letters, which fill the 96 characters. `CALL ann jo ann` gets `BUSY loop`.
5. **A block can be accepted and miss its caller.** `CALLER ann Müller block` gets `ERR bad_address`,
   and `CALLER ann M%c3%bcller block` gets `OK`, but Müller still rings. Only `M%C3%BCller` works.
   With `CALLER ann 666 block`, `CALL ann Mary 666` rings too.
6. **After a crash, a new build won't start,** so no call is answered. Starting and stopping the old
   build cures that, and so does `DATA_NEW_RULES=1`. The error says so, but README.md gives neither.
   Just starting and stopping this build, with no `HERE` sent, makes the one before refuse the data.
7. **Nothing limits how fast a blocked redialer fills the log.** One connection wrote 5 MB a second.
   If the log shares the data's disk, that leads to item 7 above. And a stop while the log was stalled
   lost 1,506 of 2,000 decisions, with exit code 0 and no count of them.
