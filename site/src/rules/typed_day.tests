import ./school_days { school_days_through, weekday_name }
import ./small_school { monday }

fn reading(typed: Str, open_day: Date = monday) -> Text {
  "{read_day(typed, open_day) catch refusal { return refusal.reason() }}"
}

test "a day can be written in each way, in any capitals" {
  expect reading(each("Thu", "thursday", " THU ")) == "2027-03-04"
  expect reading(each("12 Mar", "MAR  12", "12 march", "March 12", "2027-03-12")) == "2027-03-12"
  expect reading(each("Mon", "1 Mar", "01 Mar")) == "2027-03-01"
  expect reading("Sun") == "2027-03-07"
}

test "the last day that's taken is 26 weeks on" {
  expect reading(each("30 Aug", "2027-08-30")) == "2027-08-30"
  expect reading("31 Aug") == "Tuesday 31 August 2027 is over 26 weeks after the open day."
}

test "a day that has passed is refused, or without a year is next year's" {
  expect reading("2027-02-26") == "Friday 26 February 2027 is before the open day."
  expect reading("26 Feb") == "Saturday 26 February 2028 is over 26 weeks after the open day."

  december = Date { year: 2027, month: 12, day: 30 }
  expect reading("Tue", open_day: december) == "2028-01-04"
  expect reading("29 Feb", open_day: december) == "2028-02-29"
}

test "a day that doesn't exist is refused as that" {
  typed = each("30 Feb", "Apr 31", "0 Mar", "2027-02-29", "2027-13-01")
  expect reading(typed) == "There's no such day as {typed}."
}

test "anything else can't be read" {
  typed = each("", "soon", "12", "Mar", "T", "12/3", "12-03-27", "-1 Mar", "1 2", "Thu 5-6", "é 1")
  expect read_day(typed, monday) fails DayRefusal.unreadable
}

type Ahead = Int where 0 <= it <= 182

test "any day within reach reads back, from any open day" (open_day: Date, ahead: Ahead) {
  date = open_day.plus_days(ahead) else return
  month = month_names[date.month - 1]
  for typed in ["{date}", "{date.day} {month}", "{month.first_bytes(3)} {date.day}"] {
    expect read_day(typed, open_day) == date
  }

  if ahead < 7 {
    expect read_day(weekday_name(date.weekday()), open_day) == date
  }
}

test "26 weeks from a Monday has 131 school days" {
  expect school_days_through(monday, read_day("30 Aug", monday), Set()).size == 131
}
