// The time that caps go by. Setting the machine's date doesn't move it, so that neither frees a
// callee's rings early nor leaves them counted until some date in the future.
import ./local_time { Instant }

// Schedules go by `actual`, which is the machine's date, and caps go by `steady`.
pub data Now { actual: Instant, steady: Instant }

// The two clocks aren't read at quite the same instant, so they never keep exactly in step.
const max_jitter = 100ms

pub type SteadyClock { at_start: Moment, date_at_start: Moment, started: MonotonicTime }

// Carries on from the last reading that was saved. The monotonic clock doesn't outlast a restart,
// so only the date can say how long ago that was.
pub fn SteadyClock.resume(last: Now?) -> SteadyClock {
  // A restart never takes the clock back, and moves it on only as far as the date has moved.
  claim if last is some(saved) {
    any Clock.now returned date {
      result.at_start == saved.steady + max(date - saved.actual, 0s)
    }
  }

  actual = Clock.now()
  at_start = if last is some(saved) {
    saved.steady + max(actual - saved.actual, 0s)
  } else {
    actual
  }

  SteadyClock { at_start, date_at_start: actual, started: Clock.monotonic() }
}

pub fn SteadyClock.now(self) -> Now {
  @try_now() else panic("the date is before 1970 or after 8999")
}

pub fn SteadyClock.try_now(self) -> Now? {
  Now {
    actual: try Instant.of(Clock.now()),
    steady: try Instant.of(@at_start + (Clock.monotonic() - @started)),
  }
}

// Whether the date has been set since the last saved reading, or since this clock started if that's
// later. A date that was already wrong at the start mustn't replace a reading from when it was
// right.
pub fn SteadyClock.has_date_been_set(self, last: Now?, now: Now) -> Bool {
  expected = if last is some(saved) and saved.steady > @at_start {
    saved.actual + (now.steady - saved.steady)
  } else {
    @date_at_start + (now.steady - @at_start)
  }

  (now.actual - expected).abs() > max_jitter
}
