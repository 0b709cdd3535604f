fn follow(name: Name, days: Str, hours: Str, devices: Devices) -> Rule {
  Rule {
    name,
    period: Period.parse(days, hours) else panic("not a period"),
    action: :follow(devices),
  }
}

// 2027-03-01 is a Monday.
fn monday(time_of_day: Str) -> WallTime {
  WallTime.parse("2027-03-01T{time_of_day}") else panic("not a time")
}

fn working_day() -> Schedule {
  var schedule = Schedule.new()
  schedule.put_rule(follow("work", "mon-fri", "09:00-17:00", ["desk", "mobile"]))
  schedule.put_rule(follow("lunch", "mon-fri", "12:00-13:00", ["mobile"]))
  schedule
}

test "the last rule that covers a time gives the devices" {
  schedule = working_day()
  expect schedule.route(monday("10:00"), [])
    == Route { matched: :follow("work"), devices: ["desk", "mobile"] }
  expect schedule.route(monday("12:30"), [])
    == Route { matched: :follow("lunch"), devices: ["mobile"] }
  expect schedule.route(monday("18:00"), []) == Route { matched: :no_rule, devices: [] }
}

test "a replaced rule keeps its place, and a dropped one no longer matches" {
  var schedule = working_day()
  schedule.put_rule(follow("work", "daily", "08:00-20:00", ["lobby"]))
  expect schedule.route(monday("12:30"), []).devices == ["mobile"]
  schedule.drop_rule("lunch")
  expect schedule.route(monday("12:30"), []).devices == ["lobby"]
  expect schedule.drop_rule("lunch") fails :no_rule
}

test "a full schedule takes no new rule, but can still replace one" {
  var schedule = Schedule.new()
  for i in 0..max_rules {
    rule = follow("r{i}", "daily", "09:00-10:00", ["desk"])
    expect schedule.check_can_put(rule) succeeds
    schedule.put_rule(rule)
  }

  expect schedule.check_can_put(follow("extra", "daily", "09:00-10:00", ["desk"])) fails :too_many
  replacement = follow("r0", "daily", "10:00-11:00", ["mobile"])
  expect schedule.check_can_put(replacement) succeeds
  schedule.put_rule(replacement)
  expect schedule.route(monday("10:30"), []).devices == ["mobile"]
}

fn quiet(name: Name, days: Str, hours: Str) -> Rule {
  Rule { ..follow(name, days, hours, []), action: :do_not_disturb }
}

test "do-not-disturb beats a follow-me rule, whichever came first" {
  var schedule = working_day()
  schedule.put_rule(quiet("meeting", "mon", "11:00-12:30"))
  schedule.put_rule(follow("always", "daily", "00:00-24:00", ["lobby"]))
  expect schedule.route(monday("12:15"), [])
    == Route { matched: :do_not_disturb("meeting"), devices: [] }

  schedule.breakthrough = ["pager", "mobile"]
  expect schedule.route(monday("12:15"), []).devices == ["pager", "mobile"]
  expect schedule.route(monday("12:30"), []).devices == ["lobby"]
}
