import rate_limit

fn at(elapsed: Duration) -> Instant {
  Instant.of(Moment.from_seconds(1_800_000_000) + elapsed) else panic("out of range")
}

fn log_of(rings: [Duration]) -> RingLog {
  var log = RingLog.new()
  for elapsed in rings { log.record("100", at(elapsed)) }
  log
}

test "the window rolls, and the wait lasts until its oldest ring leaves" {
  log = log_of([0s, 50s])
  cap = Cap { rings: 2, seconds: 60 }
  expect log.wait(cap, at(50s)) == 10s
  expect log.wait(cap, at(60s - 1us)) == 1us
  expect log.wait(cap, at(60s)) is none
  expect log_of([0s, 50s, 60s]).wait(cap, at(61s)) == 49s
}

test "a new cap counts the rings from before it was set" {
  log = log_of([0s, 10m, 20m])
  expect log.wait(Cap { rings: 3, seconds: 60 }, at(30m)) is none
  expect log.wait(Cap { rings: 3, seconds: 3600 }, at(30m)) == 30m
  expect log.wait(Cap { rings: 1, seconds: 3600 }, at(30m)) == 50m
}

test "a ring that's recorded out of order frees nothing" {
  expect log_of([10s, 9s]).wait(Cap { rings: 1, seconds: 60 }, at(69s)) == 1s
}

type Few = Int where 1 <= it <= 5

test "it decides as rate_limit's window does" (rings: Few, seconds: Few, gaps: [u8]) {
  var log = RingLog.new(), window = rate_limit.Window.new(), elapsed = 0s
  start = Clock.monotonic()
  for gap in gaps {
    elapsed += 250ms * (gap % 8)
    wait = log.wait(Cap { rings, seconds }, at(elapsed))
    match window.try_take(rate_limit.WindowLimit { n: rings, per: 1s * seconds }, start + elapsed) {
      :wait(delay) => expect wait == delay
      :allowed => {
        expect wait is none
        log.record("100", at(elapsed))
      }
    }
  }
}

test "the log keeps the callers of the latest 1,000 rings" {
  var log = RingLog.new()
  for i in 0..=1000 { log.record("{i}", at(1s * i)) }
  expect log.times == List.filled_by(1000, i => at(1s * (i + 1)))
  expect log.callers == List.filled_by(1000, i => "{i + 1}")
}
