import ./day { Session }
import ./small_school {
  ann, art_8a, ben, cat, dev, maths_7a, maths_8a, monday, small_school, sue, tuesday,
}

test "the substitute who can teach Art is kept for Art, though Maths is listed first" {
  var kept = Book(small_school())
  for id in [ann, ben] { kept.apply(monday, :mark_absent(id, :during(1))) }
  expect fill_open_lessons(edit kept, monday) == 2
  expect kept.day(monday).covers.get(Session { period: 1, lesson: art_8a }) == sue
  expect kept.day(monday).covers.get(Session { period: 1, lesson: maths_7a }) == cat
}

test "a choice that was made by hand stays, and a lesson that nobody can take stays open" {
  second_maths = Session { period: 2, lesson: maths_8a }
  var kept = Book(small_school())
  for id in [ann, ben] { kept.apply(monday, :mark_absent(id, :all_day)) }
  kept.apply(monday, :mark_absent(cat, :during(1)))
  kept.apply(monday, :assign(second_maths, dev))

  expect fill_open_lessons(edit kept, monday) == 1
  expect kept.day(monday).covers.get(second_maths) == dev
  expect kept.day(monday).open_gaps(kept.timetable) == [Session { period: 1, lesson: maths_7a }]
}

test "a filed day isn't filled, though it has lessons that someone could take" {
  var kept = Book(small_school()), timetable = small_school()
  kept.apply(monday, :mark_absent(ann, :all_day))
  timetable.staff[ann].set_duty(school.Slot { weekday: 1, period: 2 }, :free)
  kept.revise(timetable, tuesday, none)

  expect kept.day(monday).is_filed and kept.day(monday).open_gaps(timetable).size == 1
  expect fill_open_lessons(edit kept, monday) == 0
  expect kept.day(monday).covers.is_empty()
}
