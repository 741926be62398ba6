// A school with just one lesson, for tests that choose who is there to cover it.
import ./book { Book }
import ./school { Lesson, Person, Role, School, Slot }
import ./small_school { maths_7a, monday }

pub const first_slot = Slot { weekday: 1, period: 1 }

// The lesson's teacher is absent on Monday. The others are free, and are offered in this order.
pub fn one_lesson_book(
  others: [Text],
  role: Role = :teacher,
  teacher: Str = "Zed",
  lesson: Lesson = maths_7a,
) -> Book {
  var timetable = School { name: "Any School" }
  absentee = timetable.hire(Person { name: teacher })
  timetable.staff[absentee].set_duty(first_slot, :teaching(lesson))
  for name in others { _ = timetable.hire(Person { name, role }) }

  var kept = Book(timetable)
  kept.apply(monday, :mark_absent(absentee, :all_day))
  kept
}
