// The day that's given for Until or Back, as in "Thu", "12 Mar" or "2027-03-12".
import time { Date, month_names }
import ./school_days { day_title, weekday_names }

const max_weeks_ahead = 26

// The longest wait for a 29 February, which is across a year such as 2100.
const max_years_to_a_leap_day = 8

pub type DayRefusal = unreadable | no_such_day(typed: Text) | too_early(Date) | too_late(Date)

pub fn DayRefusal.reason(self) -> Text {
  match self {
    :unreadable => "That day can't be read. Write it as Thu, 12 Mar or 2027-03-12."
    :no_such_day(typed) => "There's no such day as {typed}."
    :too_early(date) => "{day_title(date)} {date.year} is before the open day."
    :too_late(date) =>
      "{day_title(date)} {date.year} is over {max_weeks_ahead} weeks after the open day."
  }
}

// Without a year, it's the first such day on or after the open day.
pub fn read_day(typed: Str, open_day: Date) -> Date {
  words = typed.words().list()
  found = match words {
    [word] => if number_named(word, weekday_names) is some(weekday) {
      open_day.plus_days((weekday - open_day.weekday()).floor_mod(7))
    } else {
      read_full_date(word)
    }
    [one, other] => read_day_and_month(one, other, open_day)
    else => fail DayRefusal.unreadable
  }

  date = found else fail DayRefusal.no_such_day(words.join(" "))
  if out_of_reach(date, open_day) is some(refusal) { fail refusal }
  date
}

pub fn out_of_reach(date: Date, open_day: Date) -> DayRefusal? {
  claim (result is none) == (0 <= date.day_number() - open_day.day_number() <= 182)

  days_ahead = date.day_number() - open_day.day_number()
  if days_ahead < 0 { return :too_early(date) }
  if days_ahead > 7 * max_weeks_ahead { :too_late(date) } else { none }
}

// A name is given in full or by its first three letters. The first is number 1.
fn number_named(word: Str, names: [Str]) -> Int? {
  1 + try names.find_where(
    name => word.equals_no_case_ascii(name) or word.equals_no_case_ascii(name.first_bytes(3))
  )
}

// These two return none for a day that can be read, but doesn't exist.
fn read_full_date(word: Str) -> Date? {
  parts = word.split('-').list()
  [some(year), some(month), some(day)] =
    parts.map(part => part.parse_digits(10)) else fail DayRefusal.unreadable
  if parts[0].size != 4 { fail DayRefusal.unreadable }
  Date.of(year, month, day)
}

fn read_day_and_month(one: Str, other: Str, open_day: Date) -> Date? {
  (digits, name) = if one.parse_digits(10) is none { (other, one) } else { (one, other) }
  day = digits.parse_digits(10) else fail DayRefusal.unreadable
  month = number_named(name, month_names) else fail DayRefusal.unreadable
  for years in 0..=max_years_to_a_leap_day {
    if Date.of(open_day.year + years, month, day) is some(date) and date >= open_day { return date }
  }

  none
}
