import ./small_school { half_term, march }

fn listed(days: [Int], holidays: [Holiday] = []) -> Text {
  day_list(days.map(day => march(day)), Set.of(holidays))
}

test "a few days are each named, and a longer run by its ends, even over a weekend" {
  expect listed([2]) == "Tuesday 2 March"
  expect listed([2, 3, 4]) == "Tuesday 2 March, Wednesday 3 March and Thursday 4 March"
  expect listed([4, 5, 8, 9]) == "Thursday 4 March to Tuesday 9 March"
  expect listed([1, 3, 4, 5, 8, 10])
    == "Monday 1 March, Wednesday 3 March to Monday 8 March and Wednesday 10 March"
}

test "a run goes on across a holiday" {
  expect listed([4, 5, 15, 16], [half_term]) == "Thursday 4 March to Tuesday 16 March"
}
