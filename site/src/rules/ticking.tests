fn reading(typed: Str) -> Reading {
  read_tick(typed, ["Victor Lund", "11A", "Year 3", "Year 10", "Set 1-2"], 6)
}

test "a name, or part of one, can be followed by a period or a range" {
  expect reading("vic 5") == :tick("vic", :during(5))
  expect reading("Victor L 1-6") == :tick("Victor L", :between(1, 6))
  expect reading("11A 5-5") == :tick("11A", :during(5))
  expect reading(each("11A 5-6", " 11A  5 - 6 ", "11A 5–6")) == :tick("11A", :between(5, 6))
}

test "text that's all found in a name is a name" {
  name = each("Victor", "year 3", "Year 1", "Set 1-2", "3")
  expect reading(name) == :tick(name, :all_day)
  expect reading("{name} 3") == :tick(name, :during(3))
}

test "a name that nobody has is left whole, so that it finds nobody" {
  typed = each("Victor Smith", "12A 5", "11A5")
  expect reading(typed) == :tick(typed, :all_day)
}

test "periods that can't be read are refused" {
  periods = each("5-", "-1", "5,6", "5 6", "1-2-3", "+5", "5x", "99999999999999999999")
  expect reading("11A {periods}") is :refused(_)
}

test "a range is taken just when it runs forwards within the day, and has just its own periods" {
  (first, last) = (each(0..=17), each(0..=17))
  is_valid = 1 <= first <= last <= 6
  match reading("11A {first}-{last}") {
    :refused(_) => expect not is_valid
    :tick(name, when) => {
      expect is_valid and name == "11A"
      for period in 1..=16 { expect when.includes(period) == (first <= period <= last) }
    }
  }
}
