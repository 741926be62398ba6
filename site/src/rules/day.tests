import ./small_school { ann, ben, cat, dev, monday, small_school, sue, tuesday }

const small = small_school()

fn gap_titles(day: Day) -> List<Text> {
  day.gaps(small).map(gap => "{gap.period}: {gap.lesson.title()}")
}

fn spare(day: Day, period: Period) -> List<StaffId> {
  small.current_staff().filter(id => day.is_spare(small, id, period))
}

test "the lessons of absent teachers are listed by period, and then by class" {
  var day = Day { date: monday }
  expect gap_titles(day) == []
  for id in [dev, ben, ann] { day.absent.mark(id, :all_day) }
  expect gap_titles(day) == ["1: 7A Maths", "1: 8A Art", "2: 8A Maths", "3: 10A Art"]
  expect gap_titles(Day { ..day, date: tuesday }) == ["1: 7A Maths"]
}

test "an absence can be for part of the day" {
  var day = Day { date: monday }
  day.absent.mark(ann, :all_day)
  day.absent.unmark(ann, :during(1))
  expect gap_titles(day) == ["2: 8A Maths"]
  day.absent.unmark(ann, :all_day)
  day.absent.mark(ann, :during(1))
  expect gap_titles(day) == ["1: 7A Maths"]
}

test "a lesson that two people teach needs cover once, and only if both are absent" {
  var day = Day { date: monday }
  day.absent.mark(ben, :during(3))
  expect gap_titles(day) == []
  day.absent.mark(cat, :during(3))
  expect gap_titles(day) == ["3: 7A + 8A Games"]
}

test "a class that's away needs no cover, and frees only a teacher who is in" {
  var day = Day { date: monday }
  day.absent.mark(ann, :all_day)
  day.trips.mark("7A", :all_day)
  expect gap_titles(day) == ["2: 8A Maths"]
  expect day.freed(small, 1) == []
  expect day.freed(small, 2) == [cat]
}

test "the teachers of two classes are freed only when both are away" {
  var day = Day { date: monday }
  day.trips.mark("7A", :all_day)
  expect day.freed(small, 3) == []
  day.trips.mark("8A", :during(3))
  expect day.freed(small, 3) == [ben, cat]
  expect day.freed(small, 1) == [ann]
}

test "nobody is spare while teaching, planning or off" {
  day = Day { date: monday }
  expect spare(day, 1) == [cat, sue]
  expect spare(day, 2) == [dev, sue]
  expect spare(day, 3) == [ann]
}
