import ./small_school { half_term, march, monday }

fn reading(typed: Str, holidays: [Holiday] = []) -> Reading {
  names: List<Text> = [
    "Victor Lund", "11A", "Year 3", "Year 10", "Set 1-2", "Jo Back", "Sam Backhouse",
    "Until Fri Club",
  ]
  read_tick(typed, names, 6, monday, Set.of(holidays))
}

fn for_a_day(name: Str, when: When) -> Reading { :tick(name, :open_day(when)) }

fn for_days(name: Str, span: Span) -> Reading { :tick(name, :days(span)) }

test "a name, or part of one, can be followed by a period or a range" {
  expect reading("vic 5") == for_a_day("vic", :during(5))
  expect reading("Victor L 1-6") == for_a_day("Victor L", :between(1, 6))
  expect reading("11A 5-5") == for_a_day("11A", :during(5))
  expect reading(each("11A 5-6", " 11A  5 - 6 ", "11A 5–6")) == for_a_day("11A", :between(5, 6))
}

test "text that's all found in a name is a name" {
  name = each("Victor", "year 3", "Year 1", "Set 1-2", "3")
  expect reading(name) == for_a_day(name, :all_day)
  expect reading("{name} 3") == for_a_day(name, :during(3))
}

test "a name that nobody has is left whole, so that it finds nobody" {
  typed = each("Victor Smith", "12A 5", "11A5")
  expect reading(typed) == for_a_day(typed, :all_day)
}

test "periods that can't be read are refused" {
  periods = each("5-", "-1", "5,6", "5 6", "1-2-3", "+5", "5x", "99999999999999999999")
  expect reading("11A {periods}") is :refused(_)
}

test "a range is taken just when it runs forwards within the day, and has just its own periods" {
  (first, last) = (each(0..=17), each(0..=17))
  is_valid = 1 <= first <= last <= 6
  match reading("11A {first}-{last}") {
    :refused(_) => expect not is_valid
    :tick(_, :days(_)) => panic("no day was given")
    :tick(name, :open_day(when)) => {
      expect is_valid and name == "11A"
      for period in 1..=16 { expect when.includes(period) == (first <= period <= last) }
    }
  }
}

test "a name and any periods can be followed by a last day" {
  expect reading(each("vic until Thu", " vic  UNTIL  4 mar "))
    == for_days("vic", :until(:all_day, monday, march(4)))
  expect reading("11A 5-6 until 12 Mar")
    == for_days("11A", :until(:between(5, 6), monday, march(12)))
  expect reading("Year 3 until Mon") == for_days("Year 3", :until(:all_day, monday, monday))
}

test "back is from the open day, unless another is given" {
  expect reading("vic back") == for_days("vic", :back(monday))
  expect reading("Year 3 Back thu") == for_days("Year 3", :back(march(4)))
}

test "with a day at the weekend, Friday is the last day out" {
  day = each("Sat", "MAR 7")
  expect reading("vic until {day}") == for_days("vic", :until(:all_day, monday, march(5)))
  expect reading("vic back {day}") == for_days("vic", :back(march(8)))
}

test "with a day in a holiday, the school day before is the last day out" {
  day = each(6..=14)
  expect reading("vic until {day} Mar", [half_term])
    == for_days("vic", :until(:all_day, monday, march(5)))
  expect reading("vic back {day} Mar", [half_term]) == for_days("vic", :back(march(15)))
}

test "the 26 weeks take in the holidays" {
  expect reading("vic until 30 Aug", [half_term]) is :tick(_, :days(_))
  expect reading("vic until 31 Aug", [half_term]) is :refused(_)
}

test "a bad day or bad periods are refused, and so is back with periods" {
  typed = each(
    "vic until",
    "vic until soon",
    "vic back soon",
    "vic back 31 Aug",
    "vic 7 until Thu",
    "vic until Thu 5",
    "vic 5 back",
  )
  expect reading(typed) is :refused(_)
}

test "until and back can be part of a name" {
  name = each("Jo Back", "Sam back", "back", "until Fri", "Until Fri Club")
  expect reading(name) == for_a_day(name, :all_day)
  expect reading("{name} 3") == for_a_day(name, :during(3))
  expect reading("{name} until Thu") == for_days(name, :until(:all_day, monday, march(4)))
  expect reading("{name} back") == for_days(name, :back(monday))
}

test "back with a day is read as that, though a name goes on in the same way" {
  expect reading(each("Sam back Thu", "Sam back 4 Mar")) == for_days("Sam", :back(march(4)))
}
