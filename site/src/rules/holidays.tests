import json
import ./book { Book }
import ./small_school { half_term, march, small_school }

fn september(day: Int) -> Date { Date.of(2027, 9, day) else panic("it's in September") }

test "a holiday may be one day, or end 26 weeks after it begins" {
  last = each(march(8), september(6))
  expect Holiday(march(8), last).last == last
  expect Holiday(march(8), march(7)) fails HolidayRefusal.backwards
  expect Holiday(march(8), september(7)) fails HolidayRefusal.too_long
}

test "a day is a holiday if any of them has it, even as its first or last day" {
  holidays = Set.of([Holiday(march(11), march(15)), half_term, Holiday(march(3), march(3))])
  day = each(1..=31)
  expect is_holiday(march(day), holidays) == (day is 3 | 8..=15)
}

test "holidays are saved, older records have none, and one that would be refused isn't read" {
  var kept = Book(small_school())
  kept.holidays.add(half_term)
  saved = json.encode(kept)
  expect json.decode<Book>(saved).holidays.keys() == [half_term]

  older = saved.replace(`,"holidays":[{"first":"2027-03-08","last":"2027-03-12"}]`, "")
  expect json.decode<Book>(older) == Book(small_school())
  expect json.try_decode<Book>(saved.replace("2027-03-12", each("2027-03-07", "2027-09-07")))
    is none
}
