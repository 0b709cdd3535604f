// A country's holidays. Each is a whole day in the zone of whoever observes it.
import time

pub const max_holidays = 1000

pub type Holiday = once(time.Date) | yearly(month: time.Month, day: time.Day)

pub type Calendar = List<Holiday> where it.size <= max_holidays

pub fn has_holiday_on(holidays: [Holiday], date: time.Date) -> Bool {
  claim result == (holidays.has(:once(date)) or holidays.has(:yearly(date.month, date.day)))

  holidays.any(holiday => match holiday {
    :once(only) => only == date
    :yearly(month, day) => month == date.month and day == date.day
  })
}

// Reads 2027-03-29, or 12-25 for a day that's a holiday every year.
pub fn Holiday.parse(word: [u8]) -> Holiday? {
  if time.Date.parse(word) is some(date) { return :once(date) }
  in_leap_year = try time.Date.parse(concat(["2000-", word]))
  :yearly(in_leap_year.month, in_leap_year.day)
}

pub fn Holiday.word(self) -> Text {
  match self {
    :once(date) => "{date}"
    :yearly(month, day) => "{month.zero_pad(2)}-{day.zero_pad(2)}"
  }
}

expect Holiday.parse("02-29") == :yearly(2, 29)
expect Holiday.parse(each("02-30", "2027-02-29", "1-1", "")) is none

test "a holiday's word reads back" (date: time.Date) {
  holiday = each(Holiday.once(date), Holiday.yearly(date.month, date.day))
  expect Holiday.parse(holiday.word()) == holiday
}
