// The holidays and training days on which the school is shut.
import json { Json }
import time { Date }

const max_weeks = 26

// It takes in both of its ends.
pub data Holiday { first: Date, last: Date }
  where 0 <= last.day_number() - first.day_number() <= 7 * max_weeks

pub Holiday is Json

pub type HolidayRefusal = backwards | too_long

pub fn HolidayRefusal.reason(self) -> Text {
  match self {
    :backwards => "A holiday can't end before it begins."
    :too_long => "A holiday can't end over {max_weeks} weeks after it begins."
  }
}

pub fn Holiday.new(first: Date, last: Date) -> Holiday {
  claim succeeds == (first <= last and last.day_number() - first.day_number() <= 182)
  claim if succeeds { result.first == first and result.last == last }

  if last < first { fail HolidayRefusal.backwards }
  if last.day_number() - first.day_number() > 7 * max_weeks { fail HolidayRefusal.too_long }
  Holiday { first, last }
}

pub fn Holiday.has(self, date: Date) -> Bool { @first <= date <= @last }

// Whether this holiday has the day, and none of the others does.
pub fn Holiday.has_alone(self, date: Date, holidays: Set<Holiday>) -> Bool {
  claim result == (@has(date) and every other in holidays { other == self or not other.has(date) })

  @has(date) and holidays.all(other => other == self or not other.has(date))
}

pub fn is_holiday(date: Date, holidays: Set<Holiday>) -> Bool {
  // Other claims rely on this, so it's pinned down here.
  claim result == any holiday in holidays { not (date < holiday.first or date > holiday.last) }

  holidays.any(holiday => holiday.has(date))
}
