# Notes

## Open questions
SPEC.md leaves these open. Each has the answer that the program gives today.

- **Which protocol?** A line protocol of its own over TCP, and not SIP. As with a redirect server,
  the phone or trunk asks where a call goes, and then rings the devices that it's given.
- **What is one ring attempt?** One call that rings anything, however many devices it tries. A call
  that's turned away isn't one, so a redialer can't keep a callee busy without ever ringing them.
- **Does the cap apply to breakthrough devices?** Yes, since the spec makes no exception.
- **What rings during do-not-disturb?** The whole breakthrough list, in its own order, for any caller.
- **What if a ring can't be saved, as on a full disk?** The call gets an error and nothing rings,
  because a restart would forget that ring and could go over the cap.

## Rules that must always hold
1. I'm never rung more often in any window than my cap allows, even if the server restarts.
2. During my do-not-disturb hours and holidays, only my breakthrough devices ring.
3. A time in my schedule that the clocks skip means the first instant after the gap.
4. A time in my schedule that the clocks show twice means the earlier instant.
5. If my schedule names devices and I'm under my cap, the call rings them, in my order.
6. A change that the server confirmed is never lost.
7. Only I and the administrator can see or change my schedule.
