// Caps how often a callee is rung, over a rolling window.
//
// A rate_limit.Window can't be saved, and needs the same limit on every call. So with one of those,
// a restart or a change of cap would forget the rings so far.
import bytes { Bytes }
import ./local_time { Instant }
import ./names { Address }

const max_rings = 1000

pub type Rings = Int where 1 <= it <= max_rings
pub type WindowSeconds = Int where 1 <= it <= 86_400

// At most `rings` in any `seconds`.
pub data Cap { rings: Rings, seconds: WindowSeconds }

// The latest rings. It keeps as many as the largest cap allows, however old they are, so that a new
// cap counts the rings from before it was set.
pub type RingLog {
  pub readonly times: List<Instant> = [],
  // These line up with the end of `times`, since an earlier build saved rings without their
  // callers.
  pub readonly callers: List<Address> = [],
}
  claim @times.size <= max_rings and @times.is_sorted()
  claim @callers.size <= @times.size

pub RingLog is Bytes

pub fn RingLog.new() -> RingLog { RingLog {} }

// Whether the cap's worth of rings are still inside the window at `now`, in microseconds.
pub spec fn RingLog.is_full(self, cap: Cap, now: Int) -> Bool {
  count_after(@times, now - cap.seconds * 1_000_000) >= cap.rings
}

pub spec fn count_after(times: [Instant], cutoff: Int) -> Int {
  times.count(t => t.micros() > cutoff)
}

// In sorted times, one look at the nth from the end says whether n of them are after a cutoff.
proof fn nth_latest_decides(times: [Instant], n: Int, cutoff: Int) {
  require times.is_sorted() and n >= 1

  claim (count_after(times, cutoff) >= n)
    == (n <= times.size and times[times.size - n].micros() > cutoff)

  if 1 < n <= times.size { nth_latest_decides(times[..times.size - 1], n - 1, cutoff) }
}

// Returns how long it is until the cap allows a ring, or none if it allows one now.
pub fn RingLog.wait(self, cap: Cap, now: Instant) -> Duration? {
  claim (result is not none) == @is_full(cap, now.micros())

  // The wait is long enough, and no shorter one is.
  claim if result is some(delay) {
    ends = now.micros() + delay.micros()
    @is_full(cap, ends - 1) and not @is_full(cap, ends)
  }

  if @times.size < cap.rings { return none }
  frees_at = @times[@times.size - cap.rings] + 1s * cap.seconds
  proof nth_latest_decides(@times, cap.rings, now.micros() - cap.seconds * 1_000_000)
  proof nth_latest_decides(@times, cap.rings, @times[@times.size - cap.rings].micros() - 1)
  if now < frees_at { frees_at - now } else { none }
}

// How many of the rings after a cutoff this caller made.
pub spec fn RingLog.count_by(self, caller: Address, cutoff: Int) -> Int {
  count_made_by(@times.last_items(@callers.size), @callers, caller, cutoff)
}

pub spec fn count_made_by(
  times: [Instant],
  callers: [Address],
  caller: Address,
  cutoff: Int,
) -> Int {
  claim result >= 0

  if times.is_empty() or callers.is_empty() { return 0 }
  is_counted = callers[callers.size - 1] == caller and times[times.size - 1].micros() > cutoff
  count_made_by(times[..times.size - 1], callers[..callers.size - 1], caller, cutoff)
    + Int(is_counted)
}

// Returns a log of just this caller's rings, for the redial cap to go by.
pub fn RingLog.made_by(self, caller: Address) -> RingLog {
  claim every cutoff: Int {
    count_after(result.times, cutoff) == @count_by(caller, cutoff)
  }

  known = @times.last_items(@callers.size)
  var times = List<Instant>()
  for i, other in @callers {
    // So the times stay sorted, as a RingLog's have to be.
    invariant if times.last() is some(last) { last <= known[i - 1] }
    invariant every cutoff: Int {
      count_after(times, cutoff) == count_made_by(known[..i], @callers[..i], caller, cutoff)
    }

    if other == caller { times.push(known[i]) }
  }

  RingLog { times }
}

// Whether this log is `before` with this caller's ring at `now` added.
pub spec fn RingLog.has_recorded(self, before: RingLog, caller: Address, now: Instant) -> Bool {
  @times == (before.times + [max(now, before.times.last() else now)]).last_items(max_rings)
    and @callers == (before.callers + [caller]).last_items(max_rings)
}

// Calls may reach the log slightly out of order. A late one counts from the ring before it, which
// keeps it in the window for longer and never for less.
pub fn RingLog.record(edit self, caller: Address, now: Instant) {
  claim @has_recorded(old self, caller, now)

  at = max(now, @times.last() else now)
  if @times.size == max_rings { _ = @times.remove(0) }
  if @callers.size == max_rings { _ = @callers.remove(0) }
  @times.push(at)
  @callers.push(caller)
}

// Whether the log counts all of these rings after any cutoff, as far as a cap could tell. They may
// be in any order, and more than it keeps.
pub spec fn RingLog.accounts_for(self, rung: [Instant]) -> Bool {
  every cutoff: Int {
    count_after(@times, cutoff) >= min(count_after(rung, cutoff), max_rings)
  }
}

pub proof fn recording_accounts_for(
  before: RingLog,
  after: RingLog,
  rung: [Instant],
  caller: Address,
  now: Instant,
) {
  require before.accounts_for(rung) and after.has_recorded(before, caller, now)

  claim after.accounts_for(rung + [now])

  prove every cutoff: Int {
    count_after(after.times, cutoff) >= min(count_after(before.times + [now], cutoff), max_rings)
  }
}
