# Notes

## Rules that must always hold
1. I'm never rung more often in any window than my cap allows, even if the server restarts.
2. Among my latest 1,000 rings, no caller rings me more often in any window than my redial cap
   allows, even if the server restarts.
3. A call that's turned away never uses up anyone's chance to ring me.
4. During my do-not-disturb hours and holidays, only my breakthrough devices ring. `HERE` applies at
   those times only if all of its devices are on that list.
5. A time in my schedule that the clocks skip means the first instant after the gap, and one that
   they show twice means the earlier instant.
6. If my `HERE` applies, or else my schedule names devices, and neither a caller entry nor a cap
   turns the call away, it rings those devices in my order. It never rings one that's in its `via`.
7. Once its time has come, `HERE` never chooses the devices for a call.
8. A call to me is never diverted back to its caller, or to one of my own devices. Those include
   `HERE`'s until it's cleared or replaced, even after its time, so none of them can be my divert.
9. A caller whom I block by the word that the trunk sends is blocked, whatever my other entries say,
   or else I get an error. A blocked caller never rings me or reaches my divert, and a hushed one
   never rings me during do-not-disturb or a holiday.
10. No call that fits in a line gets an error because of how its caller is spelled, or because it has
    none.
11. A change that the server confirmed is never lost.
12. Changing one of my settings, `HERE` included, leaves my others, my counts and everyone else's
    alone. So a `FOLLOW` never removes or changes a do-not-disturb rule, nor a `DND` a follow-me rule.
13. Only I and the administrator can see or change my schedule, `HERE`, caller entries and redial cap.
14. Each decision about a call to me is logged once, or is counted in the line that says how many
    weren't written. Calls go on meanwhile. There are two limits. A stalled log loses its lines, and
    their count, if the server ends first. And a call that gets `ERR unsure`, or no reply, may have no
    line.
15. No one token can keep the others from signing in by holding signed-in connections, and nobody
    can with connections that the server is closing, within the limits that README.md gives.

## Other rules
### Schedules
- While the clocks repeat an hour, a schedule stays as it was at the end of the first pass.
- Hours that lie wholly inside a gap don't happen that day.
- Hours that start and end at the same time are refused.
- A rule that's replaced keeps its place in the order.
- A yearly holiday on 02-29 falls only in leap years, and no holiday moves off a weekend.
- `ERR own_device` is only given when a request has no other error. While saved settings overlap,
  any change that doesn't itself name the divert as a device, or a device as the divert, is accepted.

### Calls
- Breakthrough devices ring in the order of their list, unless a `HERE` takes its place.
- A device that's the call's caller rings, unless it's also in the `via`.
- A final `*` is always a wildcard, so a caller ID that ends in `*` can't have an entry to itself.
- A blocked caller's call that has the callee in its `via` has the rule `block:PATTERN` in the log,
  though it gets `BUSY loop`. During do-not-disturb, a hushed caller's rule is the schedule's, even
  with a `HERE`.
- A colleague who sends `CALL` learns which of my devices ring now, or my divert and the reason, such
  as that the caller they named is blocked. If it rings, it uses up one of my attempts, and one of
  that caller's.
- The count of lines that weren't written covers the server's other lines too, such as its errors.

### Caps
- Both caps apply to breakthrough devices too, and to a caller whose entry is `allow`.
- A new cap or redial cap counts the rings from before it was set.
- A ring counts from when its call is decided, which is before it's saved, and leaves the window
  exactly that many seconds later. If the disk stalls for 5 seconds, that `RING` comes 5 seconds
  late, and can arrive after do-not-disturb has begun.
- Setting the machine's date while the server runs doesn't move either cap's window, even at the
  next restart. The server looks for a new date every second and as it stops, and saves it.
- A restart goes by the date to tell how long it has been since the last ring or new date, and takes
  a date before that as no time. So a date that's put ahead while the server is down, or that a crash
  left no time to save, frees rings early, and a callee can then be rung over either cap.

### Connections and requests
- A connection is closed after a bad token, a line that's too long or whose first word isn't a
  command, 10 seconds of silence before it signs in, or 30 seconds over one line. Once signed in, it
  may stay silent.
- Tokens that have the same name each get their own half of the connections.
- A connection counts against its token from `AUTH` until the server ends it or sees it end. One that
  hasn't signed in, or that the server is closing, counts against none. One token can fill the server
  if there's only room for one connection.
- A space, tab, carriage return or form feed ends a caller, as it does any word. Those four are the
  only white space, so a line with a no-break space isn't blank.
