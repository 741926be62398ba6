import ./small_school { march }

fn listed(days: [Int]) -> Text { day_list(days.map(day => march(day))) }

test "a few days are each named, and a longer run by its ends, even over a weekend" {
  expect listed([2]) == "Tuesday 2 March"
  expect listed([2, 3, 4]) == "Tuesday 2 March, Wednesday 3 March and Thursday 4 March"
  expect listed([4, 5, 8, 9]) == "Thursday 4 March to Tuesday 9 March"
  expect listed([1, 3, 4, 5, 8, 10])
    == "Monday 1 March, Wednesday 3 March to Monday 8 March and Wednesday 10 March"
}
