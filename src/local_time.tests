import tzdata

fn load(name: Str) -> Zone { tzdata.load(name) else panic("no such zone") }

fn wall_time(text: Str) -> WallTime { WallTime.parse(text) else panic("not a local time") }

fn instant(text: Str) -> Instant {
  Instant.of(time.parse(text) else panic("not a time")) else panic("out of range")
}

fn resolves(name: Str, local: Str, expected: Str) -> Bool {
  resolve(load(name), wall_time(local)) == instant(expected)
}

test "a time in a gap is the first instant after the gap" {
  expect resolves("Europe/Berlin", "2027-03-28T01:59", "2027-03-28T01:59:00+01:00")
  expect resolves("Europe/Berlin", "2027-03-28T02:00", "2027-03-28T03:00:00+02:00")
  expect resolves("Europe/Berlin", "2027-03-28T02:30", "2027-03-28T03:00:00+02:00")
  expect resolves("Europe/Berlin", "2027-03-28T03:01", "2027-03-28T03:01:00+02:00")

  // These gaps are half an hour, at midnight, and a whole day.
  expect resolves("Australia/Lord_Howe", "2027-10-03T02:15", "2027-10-03T02:30:00+11:00")
  expect resolves("America/Santiago", "2022-09-11T00:00", "2022-09-11T01:00:00-03:00")
  expect resolves("Pacific/Apia", "2011-12-30T12:00", "2011-12-31T00:00:00+14:00")
}

test "a time in an overlap is the earlier instant" {
  expect resolves("Europe/Berlin", "2027-10-31T02:00", "2027-10-31T02:00:00+02:00")
  expect resolves("Europe/Berlin", "2027-10-31T02:30", "2027-10-31T02:30:00+02:00")
  expect resolves("Europe/Berlin", "2027-10-31T03:00", "2027-10-31T03:00:00+01:00")
  expect resolves("America/New_York", "2027-11-07T01:30", "2027-11-07T01:30:00-04:00")
}

test "a schedule stands still while an hour is repeated" {
  berlin = load("Europe/Berlin")
  three = wall_time("2027-10-31T03:00")
  expect reached(berlin, instant("2027-10-31T02:10:00+02:00")) == wall_time("2027-10-31T02:10")
  expect reached(berlin, instant("2027-10-31T02:10:00+01:00")).on_utc == three.on_utc - 1us
  expect reached(berlin, instant("2027-10-31T03:00:00+01:00")) == three
}

test "a local time has to be whole, real and in range" {
  text = each("2027-03-28", "2027-02-30T10:00", "1969-12-31T23:59", "9000-01-01T00:00")
  expect WallTime.parse(text) is none
}

// The library finds these instants in another way.
fn resolve_by_library(place: Zone, wall: WallTime) -> Moment {
  local = zone.LocalTime { date: time.date(wall.on_utc), time: time.time_of_day(wall.on_utc) }
  match place.to_moment(local) {
    :unique(only) => only
    :ambiguous(earlier, _) => earlier
    :skipped(before_jump, _) => place.next_change(before_jump) else panic("a gap has a jump")
  }
}

test "it agrees with the library around every clock change of every zone, from 2010 to 2030" {
  set_time_limit(120s)
  for name in tzdata.names() {
    place = load(name)
    var at: Moment = instant("2010-01-01T00:00:00Z")
    end = instant("2031-01-01T00:00:00Z")
    while place.next_change(at) is some(change) and change < end {
      for quarter in -5..=5 {
        wall = WallTime { on_utc: change + offset(place, at) + 15m * quarter }
        expect resolve(place, wall) == resolve_by_library(place, wall)
      }

      at = change
    }
  }
}
