// A scene's clock can't be held at one instant, so this logs a decision with no server around it.
import system
import ./callee { Callee }
import ./local_time { Instant }
import ./steady_clock { Now }

type FakeLog { lines: List<Text> = [] }

FakeLog is Log {
  fn line(edit self, line: LogLine) { @lines.push("{line}") }
  fn record(edit self, record: system.LogRecord) { @lines.push("{record}") }
  fn is_enabled(self, _level: system.LogLevel) -> Bool { true }
}

with Log = FakeLog {}

fn instant(text: Str) -> Instant {
  Instant.of(time.parse(text) else panic("not a time")) else panic("out of range")
}

test "a decision's line has its instant, with microseconds only if there are any" {
  (actual, written) = each(
    ("2027-03-01T09:00:00Z", "2027-03-01T09:00:00.000Z"),
    ("2027-03-01T10:00:00.000250+01:00", "2027-03-01T09:00:00.000250Z"),
  )
  call = Call { callee: "bo", caller: "100" }
  now = Now { actual: instant(actual), steady: instant("2020-01-01T00:00:00Z") }
  log_decision("admin", call, Callee.new("UTC").decide(call, now, []))
  fields_before_at =
    `callee="bo" caller="100" user="admin" rule="none" devices="" reply="BUSY unavailable"`
  expect Log.lines == ["info: routed {fields_before_at} at=\"{written}\""]
}
