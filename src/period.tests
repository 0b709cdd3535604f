fn covers(days: Str, hours: Str, local: Str) -> Bool {
  period = Period.parse(days, hours) else panic("not a period")
  period.covers(WallTime.parse(local) else panic("not a local time"))
}

// 2027-03-01 is a Monday.
test "a period includes its start, and not its end" {
  expect not covers("mon-fri", "09:00-17:00", "2027-03-01T08:59:59.999")
  expect covers("mon-fri", "09:00-17:00", "2027-03-01T09:00")
  expect covers("mon-fri", "09:00-17:00", "2027-03-05T16:59:59.999")
  expect not covers("mon-fri", "09:00-17:00", "2027-03-05T17:00")
  expect not covers("mon-fri", "09:00-17:00", "2027-03-06T12:00")
}

test "a night belongs to the day on which it begins" {
  expect not covers("sun", "22:00-07:00", "2027-02-28T03:00")
  expect covers("sun", "22:00-07:00", "2027-02-28T22:00")
  expect covers("sun", "22:00-07:00", "2027-03-01T06:59")
  expect not covers("sun", "22:00-07:00", "2027-03-01T07:00")
  expect not covers("sun", "22:00-07:00", "2027-03-01T22:00")
}

test "midnight ends a period, written either way" {
  hours = each("18:00-24:00", "18:00-00:00")
  expect covers("mon", hours, "2027-03-01T23:59:59.999")
  expect not covers("mon", hours, "2027-03-02T00:00")
}

test "a range of days may run over the weekend, and repeats are dropped" {
  expect Period.parse("sat-mon,mon,wed", "00:00-24:00")?.words() == "mon,wed,sat,sun 00:00-24:00"
  expect Period.parse("tue-mon", "09:05-09:04")?.words() == "daily 09:05-09:04"
}

test "malformed days and hours are refused" {
  expect Period.parse(each("", "mon,", "mon-", "Mon", "mon-tue-wed"), "09:00-17:00") is none
  for hours in [
    "09:00", "9:00-17:00", "09:00-09:00", "24:00-07:00", "09:00-24:01", "09:00:30-17:00",
  ] {
    expect Period.parse("daily", hours) is none
  }
}

test "a period's words read back as the same period" (period: Period, wall: WallTime) {
  text = period.words()
  (days, hours) = text.cut(' ')
  again = Period.parse(days, hours else panic("there are two words")) else panic("not a period")
  expect again.start == period.start and again.end == period.end
  expect Set.of(again.days) == Set.of(period.days)
  expect again.covers(wall) == period.covers(wall)
}

test "weekdays agree with the calendar" (date: time.Date) {
  expect Int(weekday(date.day_number())) + 1 == date.weekday()
}
