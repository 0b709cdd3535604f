# Notes

## Open questions
- **Should a block beat a longer wildcard when the caller's ID ends in `*`?** With
  `CALLER ann 98* block` and `CALLER ann 98** allow`, the longest pattern would let the caller `98*`
  ring, against rule 22. So the block wins, for that one caller. The cost is that they can't be let
  through while `98*` is blocked.

## Rules that must always hold
1. I'm never rung more often in any window than my cap allows, even if the server restarts.
2. During my do-not-disturb hours and holidays, only my breakthrough devices ring.
3. A time in my schedule that the clocks skip means the first instant after the gap.
4. A time in my schedule that the clocks show twice means the earlier instant.
5. If my `HERE` applies, or else my schedule names devices, and neither a caller entry nor a cap
   turns the call away, it rings those devices, in my order, apart from any in its `via`.
6. A change that the server confirmed is never lost.
7. Only I and the administrator can see or change my schedule, `HERE`, caller entries and redial cap.
8. Changing one of my settings leaves my others, and everyone else's, alone.
9. Each decision about a call to me is logged once, or is counted in the line that says how many
   weren't written. Calls go on meanwhile. The one limit is that a stalled log loses its lines, and
   their count, if the server ends first.
10. A call to me is never diverted to one of my own devices, or back to its caller.
11. No call that fits in a line gets an error because of how its caller is spelled, or because it has
    none.
12. No one token can keep the others from signing in by holding signed-in connections, and nobody
    can with connections that the server is closing, within the limits that README.md gives.
13. A caller I've blocked never rings me or reaches my divert, and one I've hushed never rings me
    during do-not-disturb or a holiday.
14. Among my latest 1,000 rings, no caller rings me more often in any window than my redial cap
    allows, even if the server restarts.
15. A call that's turned away never uses up anyone's chance to ring me.
16. Once its time has come, `HERE` never chooses the devices for a call.
17. Setting or clearing `HERE` leaves my rules, my other settings and my counts as they were.
18. `HERE` doesn't lift do-not-disturb or a holiday. At those times it applies only if all of its
    devices are on my breakthrough list.
19. `HERE`'s devices are mine until it's cleared or replaced, even after its time, so none of them
    can be my divert.
20. A `FOLLOW` never removes or changes a do-not-disturb rule, nor a `DND` a follow-me rule.
21. A call never rings a device that's in its `via`.
22. A caller whom I block by the word that the trunk sends is blocked, or else I get an error.

## Other rules
- The protocol is a line protocol of its own over TCP, and not SIP. As with a redirect server, the
  phone or trunk asks where a call goes, and then rings the devices that it's given.
- One ring attempt is one call that rings anything, however many devices it tries. A call that's
  turned away isn't one, so a redialer can't keep a callee busy without ever ringing them.
- Both caps apply to breakthrough devices too, and to a caller whose entry is `allow`.
- During do-not-disturb the breakthrough list is chosen, in its own order, for any caller who isn't
  hushed or blocked, unless a `HERE` that names only breakthrough devices takes its place.
- A blocked caller's call that has the callee in its `via` gets `BUSY loop`, and its rule in the log
  is still `block:PATTERN`. During do-not-disturb, a hushed caller's rule is the schedule's, even
  with a `HERE`.
- A device is only left out for being in the `via`. One that's the caller still rings.
- A final `*` is always a wildcard, so a caller ID that ends in `*` can't have an entry to itself.
- If a ring can't be saved, as on a full disk, the call gets an error and nothing rings, because a
  restart would forget that ring and could go over the cap.
- Any token may ask about a call. So a colleague who sends `CALL` learns which of my devices ring
  now, or my divert and the reason, such as that the caller they named is blocked. If it rings, it
  uses up one of my attempts, and one of that caller's.
- `ERR own_device` is only given when a request has no other error. While saved settings overlap,
  any change that doesn't itself name the divert as a device, or a device as the divert, is accepted.
- A colleague may put my desk phone in their own rules or divert, and it then rings by their hours
  and cap.
- Removing a callee doesn't revoke their token. Until `TOKENS` is changed and the server restarted,
  it can still call, and can see and change a new callee who's given the same name.
- While the clocks repeat an hour, a schedule stays as it was at the end of the first pass.
- Hours that lie wholly inside a gap don't happen that day.
- A rule that's replaced keeps its place in the order. Hours that start and end at the same time are refused.
- A yearly holiday on 02-29 falls only in leap years, and no holiday moves off a weekend.
- A ring counts from when its call is decided, which is before it's saved, and leaves the window
  exactly that many seconds later. If the disk stalls for 5 seconds, that `RING` comes 5 seconds
  late. It can then arrive after do-not-disturb has begun or a `HERE` has run out, or closer to the
  next than the cap allows.
- A new cap or redial cap counts the rings from before it was set. Removing a callee forgets theirs.
  Rings that were saved before there was a redial cap count against the cap, and against no caller.
- Setting the machine's date while the server runs doesn't move either cap's window, even at the
  next restart. The server looks for a new date every second and as it stops, and saves it.
- A restart goes by the date to tell how long it has been since the last ring or new date, and takes
  a date before that as no time. So a date that's put ahead while the server is down, or that a crash
  left no time to save, frees rings early, and a callee can then be rung over either cap.
- A connection is closed after a bad token, a line that's too long or whose first word isn't a
  command, 10 seconds of silence before it signs in, or 30 seconds over one line. Once signed in, it
  may stay silent.
- The count of lines that weren't written covers the server's other lines too, such as its errors.
- Tokens that have the same name each get their own half of the connections.
- A connection counts against its token from `AUTH` until the server ends it or sees it end. One that
  hasn't signed in, or that the server is closing, counts against none. Two tokens can fill the
  server between them, and so can one if there's only room for one connection.
- The limits are 1,000 callees, 64 rules and 200 caller entries each, 10 different devices in a list,
  300 calendars of 1,000 dates, caps of 1 to 1,000 rings in 1 to 86,400 seconds, and 16 KB in a line.
- A name is 1 to 32 of `a-z 0-9 - _ .`. An address is 1 to 96 visible ASCII characters, and is
  compared exactly as it's written. A device or a divert has to be one, and a pattern once it's
  escaped.
- A space, tab, carriage return or form feed ends a caller, as it does any word, and what follows is
  the `via`. Those four are the only white space, so a line with a no-break space isn't blank.
