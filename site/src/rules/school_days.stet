// The school week runs from Monday to Friday, except in the holidays.
import time { Date, month_names }
import ./holidays { Holiday, is_holiday }

pub const weekdays = [1, 2, 3, 4, 5]

pub const weekday_names = [
  "Monday", "Tuesday", "Wednesday", "Thursday", "Friday", "Saturday", "Sunday",
]

pub fn weekday_name(weekday: Int) -> Str { weekday_names[weekday - 1] }

pub fn is_school_day(date: Date, holidays: Set<Holiday>) -> Bool {
  // Other claims rely on this, so it's pinned down here.
  claim result
    == (date.weekday() <= 5
      and every holiday in holidays { date < holiday.first or date > holiday.last })

  weekdays.has(date.weekday()) and not is_holiday(date, holidays)
}

pub fn first_school_day_from(date: Date, holidays: Set<Holiday>) -> Date {
  claim result >= date and every day: Date {
    if day >= date and is_school_day(day, holidays) {
      is_school_day(result, holidays) and result <= day
    }
  }

  if is_school_day(date, holidays) { date } else { next_school_day(date, holidays) }
}

pub fn next_school_day(date: Date, holidays: Set<Holiday>) -> Date {
  claim result >= date and every day: Date {
    if day > date and is_school_day(day, holidays) {
      is_school_day(result, holidays) and date < result <= day
    }
  }

  step_to_school_day(date, holidays, 1)
}

pub fn previous_school_day(date: Date, holidays: Set<Holiday>) -> Date {
  claim result <= date and every day: Date {
    if day < date and is_school_day(day, holidays) {
      is_school_day(result, holidays) and day <= result < date
    }
  }

  step_to_school_day(date, holidays, -1)
}

pub fn school_days_through(first: Date, last: Date, holidays: Set<Holiday>) -> List<Date> {
  claim every date: Date {
    result.has(date) == (first <= date <= last and is_school_day(date, holidays))
  }

  claim result.all_distinct(date => date)

  first.through(last).filter(date => is_school_day(date, holidays))
}

pub fn day_title(date: Date) -> Text {
  "{weekday_name(date.weekday())} {date.day} {month_names[date.month - 1]}"
}

// At either end of the calendar, it stays where it is.
fn step_to_school_day(from: Date, holidays: Set<Holiday>, step: Int) -> Date {
  proved require step == 1 or step == -1

  var date = from
  loop {
    invariant if step == 1 { from <= date } else { date <= from }
    invariant every day: Date {
      not ((from < day <= date or date <= day < from) and is_school_day(day, holidays))
    }

    date = date.plus_days(step) else return from
    if is_school_day(date, holidays) { return date }
  }
}

test "the weekend is skipped in both directions" {
  [friday, saturday, monday] =
    [5, 6, 8].map(day => Date { year: 2027, month: 3, day }) else panic("there are three")
  expect next_school_day(friday, Set()) == monday and previous_school_day(monday, Set()) == friday
  expect first_school_day_from(friday, Set()) == friday
    and first_school_day_from(saturday, Set()) == monday
}
