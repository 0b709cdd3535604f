// The time that caps go by. Setting the machine's date doesn't move it, so that neither frees a
// callee's rings early nor leaves them counted until some date in the future.
import ./local_time { Instant }

// Schedules go by `actual`, which is the machine's date, and caps go by `steady`.
pub data Now { actual: Instant, steady: Instant }

pub type SteadyClock { at_start: Moment, started: MonotonicTime }

// Carries on from the last reading that was saved. The monotonic clock doesn't outlast a restart,
// so only the date can say how long ago that was.
pub fn SteadyClock.resume(last: Now?) -> SteadyClock {
  // A restart never takes the clock back, and moves it on only as far as the date has moved.
  claim if last is some(saved) {
    any Clock.now returned date {
      result.at_start == saved.steady + max(date - saved.actual, 0s)
    }
  }

  actual = Clock.now()
  at_start = if last is some(saved) {
    saved.steady + max(actual - saved.actual, 0s)
  } else {
    actual
  }

  SteadyClock { at_start, started: Clock.monotonic() }
}

pub fn SteadyClock.now(self) -> Now {
  Now { actual: instant(Clock.now()), steady: instant(@at_start + (Clock.monotonic() - @started)) }
}

fn instant(t: Moment) -> Instant {
  Instant.of(t) else panic("the date is before 1970 or after 8999")
}
