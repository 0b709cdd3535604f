// Relates what a zone's clocks show to real time, across daylight-saving gaps and overlaps.
//
// One rule covers both: a local time means the first instant at which the clocks show it or
// anything later. That's the end of a gap, and the first pass through an overlap.
import time
import zone { Zone }

pub type Instant = Moment where is_supported(it)

// From 1970 until the year 9000, so that the dates around a time always exist.
fn is_supported(t: Moment) -> Bool { 0 <= t.micros() < 221_845_392_000_000_000 }

// What a clock shows, held as the Moment at which a clock on UTC shows the same.
pub data WallTime { on_utc: Moment }

pub type SupportedWallTime = WallTime where is_supported(it.on_utc)

pub fn WallTime.date(self) -> time.Date {
  // A date lasts from one midnight until the next, for all that any zone shows at any Instant.
  claim every t: Instant {
    if t - max_offset <= @on_utc <= t + max_offset {
      result.day_number() == @on_utc.micros().floor_div(86_400_000_000)
    }
  }

  time.date(@on_utc)
}

// Reads a local time such as 2027-03-28T02:30, which may have seconds.
pub fn WallTime.parse(text: Str) -> SupportedWallTime? {
  (date, time_of_day) = text.cut('T')
  on_utc = (try time.Date.parse(date)).at(try time.TimeOfDay.parse(try time_of_day))
  SupportedWallTime.of(WallTime { on_utc })
}

// No zone's clocks are this far from UTC (see zone.OffsetSeconds).
const max_offset = 8 * 24h

// What the zone's clocks show at `t`, in microseconds.
spec fn shown(place: Zone, t: Moment) -> Int { t.micros() + 1_000_000 * place.offset_at(t).seconds }

fn offset(place: Zone, t: Moment) -> Duration { 1s * place.offset_at(t).seconds }

// Returns the instant that a local time stands for.
pub fn resolve(place: Zone, wall: SupportedWallTime) -> Moment {
  // The clocks had always shown less before the result. So in an overlap it isn't the later
  // instant, and in a gap it's no later than the jump.
  claim every t: Moment {
    if t < result { shown(place, t) < wall.on_utc.micros() }
  }

  // They've got there at the result, so it's never before a gap's end.
  claim shown(place, result) >= wall.on_utc.micros()

  // The claims above are about calls that return, and every call does.
  claim terminates
  claim never panics

  var start = wall.on_utc - max_offset
  loop {
    decreases (wall.on_utc + max_offset).micros() - start.micros()
    invariant every t: Moment {
      if t < start { shown(place, t) < wall.on_utc.micros() }
    }

    arrival = max(start, wall.on_utc - offset(place, start))
    change = place.next_change(start) else return arrival
    if arrival < change { return arrival }
    start = change
  }
}

// Returns the latest local time that the clocks have shown by `now`. Schedules go by this and not
// by the clocks themselves, so that they stand still while an hour is repeated.
pub fn reached(place: Zone, now: Instant) -> WallTime {
  claim every t: Moment {
    if t <= now { shown(place, t) <= result.on_utc.micros() }
  }

  claim any t: Moment { t <= now and shown(place, t) == result.on_utc.micros() }

  // The claims above are about calls that return, and every call does.
  claim terminates
  claim never panics

  var start = now - 2 * max_offset, latest = now + offset(place, now)
  loop {
    decreases now.micros() - start.micros()
    invariant every t: Moment {
      if t < start { shown(place, t) <= latest.micros() }
    }

    change = place.next_change(start) else break
    if change > now { break }
    last_before = change - 1us
    latest = max(latest, last_before + offset(place, last_before))
    start = change
  }

  WallTime { on_utc: latest }
}

// A schedule passes each local time exactly at the instant that the time resolves to, and never
// goes back before it.
pub proof fn is_reached_when_resolved(place: Zone, wall: SupportedWallTime, now: Instant) {
  claim (wall.on_utc <= reached(place, now).on_utc) == (resolve(place, wall) <= now)
}
