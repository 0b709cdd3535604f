// Hours that come round each week, such as mon-fri 09:00-17:00.
import time
import ./local_time { WallTime }

const minutes_per_day = 24 * 60

pub type Weekday = mon | tue | wed | thu | fri | sat | sun

// Minutes since midnight.
pub type Minute = Int where 0 <= it <= minutes_per_day

// It begins at `start` on each of `days`, and stops just before `end`. If `end` is the smaller,
// that's on the next day.
pub data Period { days: List<Weekday>, start: Minute, end: Minute }
  where not days.is_empty() and start < minutes_per_day and start != end

// Days are counted from 1970-01-01, which was a Thursday.
fn weekday(day: Int) -> Weekday { Weekday.all[(day.floor_mod(7) + 3) % 7] }

// Whether the period begins on this day, and has begun but not ended at `wall`.
spec fn Period.runs_from(self, day: Int, wall: WallTime) -> Bool {
  end_day = if @end < @start { day + 1 } else { day }
  @days.any(each => Int(each) == (day + 3).floor_mod(7))
    and (day * 1440 + @start) * 60_000_000 <= wall.on_utc.micros()
    and wall.on_utc.micros() < (end_day * 1440 + @end) * 60_000_000
}

pub fn Period.covers(self, wall: WallTime) -> Bool {
  claim result == any day: Int { @runs_from(day, wall) }

  minutes = wall.on_utc.micros().floor_div(60_000_000)
  today = minutes.floor_div(minutes_per_day)
  minute = minutes.floor_mod(minutes_per_day)
  began_today = @days.has(weekday(today)) and @start <= minute and (minute < @end or @end < @start)
  began_yesterday = @days.has(weekday(today - 1)) and minute < @end < @start
  prove began_today == @runs_from(today, wall)
  prove began_yesterday == @runs_from(today - 1, wall)
  began_today or began_yesterday
}

// Reads days such as "daily" or "mon-thu,sat", and hours such as "22:00-07:00".
pub fn Period.parse(days_text: Str, hours: Str) -> Period? {
  days = try parse_days(days_text)
  (start_text, end_text) = hours.cut('-')
  start = try parse_minute(start_text)
  end = try parse_minute(try end_text)

  // Equal times could mean all day or never.
  if days.is_empty() or start == minutes_per_day or start == end { return none }
  Period { days, start, end }
}

fn parse_days(text: Str) -> List<Weekday>? {
  if text == "daily" { return copy Weekday.all[..] }
  var named = List<Weekday>()
  for range in text.split(',') {
    (first_name, last_name) = range.cut('-')
    first = Int(try Weekday.from_name(first_name))
    last = Int(try Weekday.from_name(last_name else first_name))
    for step in 0..=(last - first).floor_mod(7) { named.push(Weekday.all[(first + step) % 7]) }
  }

  Weekday.all.filter(day => named.has(day))
}

fn parse_minute(text: Str) -> Minute? {
  if text == "24:00" { return minutes_per_day }
  if text.size != "HH:MM".size { return none }
  time_of_day = try time.TimeOfDay.parse(text)
  time_of_day.hour * 60 + time_of_day.minute
}

// The two words that `parse` reads.
pub fn Period.words(self) -> Text {
  days = if Weekday.all.all(day => @days.has(day)) {
    "daily"
  } else {
    @days.map(day => day.name).join(",")
  }

  "{days} {minute_text(@start)}-{minute_text(@end)}"
}

fn minute_text(minute: Minute) -> Text { "{(minute / 60).zero_pad(2)}:{(minute % 60).zero_pad(2)}" }
