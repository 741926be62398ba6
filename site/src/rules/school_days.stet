// The school week runs from Monday to Friday.
import time { Date, month_names }

pub const weekdays = [1, 2, 3, 4, 5]

pub const weekday_names = [
  "Monday", "Tuesday", "Wednesday", "Thursday", "Friday", "Saturday", "Sunday",
]

pub fn weekday_name(weekday: Int) -> Str { weekday_names[weekday - 1] }

pub fn is_school_day(date: Date) -> Bool { weekdays.has(date.weekday()) }

pub fn first_school_day_from(date: Date) -> Date {
  if is_school_day(date) { date } else { next_school_day(date) }
}

pub fn next_school_day(date: Date) -> Date { step_to_school_day(date, 1) }

pub fn previous_school_day(date: Date) -> Date { step_to_school_day(date, -1) }

pub fn school_days_through(first: Date, last: Date) -> List<Date> {
  claim every date: Date {
    result.has(date) == (first <= date <= last and date.weekday() <= 5)
  }

  claim result.all_distinct(date => date)

  first.through(last).filter(date => is_school_day(date))
}

pub fn day_title(date: Date) -> Text {
  "{weekday_name(date.weekday())} {date.day} {month_names[date.month - 1]}"
}

// At either end of the calendar, it stays where it is.
fn step_to_school_day(from: Date, step: Int) -> Date {
  var date = from
  loop {
    date = date.plus_days(step) else return from
    if is_school_day(date) { return date }
  }
}

test "the weekend is skipped in both directions" {
  [friday, saturday, monday] =
    [5, 6, 8].map(day => Date { year: 2027, month: 3, day }) else panic("there are three")
  expect next_school_day(friday) == monday and previous_school_day(monday) == friday
  expect first_school_day_from(friday) == friday and first_school_day_from(saturday) == monday
}
