import ./school { Slot }
import ./small_school { ann, ben, cat, maths_7a, monday, small_school, sue, tuesday }

const first_maths = Session { period: 1, lesson: maths_7a }
const all_time = Term { start: none, next_start: none }

test "a lesson that's passed around counts once, for whoever has it last" {
  var kept = Book(small_school())
  kept.apply(monday, :mark_absent(ann, :all_day))
  for id in [sue, cat, sue, cat, cat] { kept.apply(monday, :assign(first_maths, id)) }
  expect [ann, cat, sue].map(id => Tallies(kept, all_time).of(id)) == [0, 1, 0]

  kept.apply(monday, :mark_absent(cat, :all_day))
  expect Tallies(kept, all_time).of(cat) == 0
}

test "cover on a term's first day counts in that term, and not in the one before" {
  var kept = Book(small_school())
  for (date, id) in [(monday, cat), (tuesday, ben)] {
    kept.apply(date, :mark_absent(ann, :all_day))
    kept.apply(date, :assign(first_maths, id))
  }

  starts = Set.of([tuesday])
  expect [cat, ben].map(id => Tallies(kept, term_of(monday, starts)).of(id)) == [1, 0]
  expect [cat, ben].map(id => Tallies(kept, term_of(tuesday, starts)).of(id)) == [0, 1]
}

test "a day in a holiday isn't counted, even once it's filed, and the next day is" {
  var kept = Book(small_school())
  for (date, id) in [(monday, cat), (tuesday, ben)] {
    kept.apply(date, :mark_absent(ann, :all_day))
    kept.apply(date, :assign(first_maths, id))
  }

  var timetable = small_school()
  timetable.staff[cat].set_duty(Slot { weekday: 1, period: 1 }, :planning)
  kept.revise(timetable, tuesday, none)
  expect kept.day(monday).is_filed and Tallies(kept, all_time).of(cat) == 1

  kept.holidays.add(Holiday(monday, monday))
  expect [cat, ben].map(id => Tallies(kept, all_time).of(id)) == [0, 1]
  expect kept.cover_set_aside(Holiday(monday, monday)) == 1
}

test "a term is bounded by the nearest starts, in whatever order they were entered" {
  starts = [9, 1, 4, 2].map(month => Date { year: 2027, month, day: 6 })
  expect term_of(monday, Set.of(starts)) == Term { start: starts[3], next_start: starts[2] }
  expect term_of(monday, Set()) == all_time
}
