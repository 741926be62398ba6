import ./small_school {
  ann, art_8a, ben, cat, dev, games, march, maths_7a, maths_8a, monday, small_school, sue,
}
import ./until_and_back { enter_span }

const joint_games = Session { period: 3, lesson: games }
const first_maths = Session { period: 1, lesson: maths_7a }

// Ann, Ben and Cat are out from one Monday through the next, and can be given to Dev or Sue.
fn bad_week() -> Book {
  var timetable = small_school()
  timetable.staff[sue].set_duty(Slot { weekday: 1, period: 3 }, :free)

  var kept = Book(timetable)
  for id in [ann, ben, cat] {
    enter_span(edit kept, :person(id), :until(:all_day, monday, march(8)))
  }

  kept
}

fn periods_held(kept: Book, date: Date, id: StaffId) -> List<Int> {
  kept.day(date).covers.filter((_, holder) => holder == id).map((it, _) => Int(it.period)).sorted()
}

test "a shared lesson follows its first teacher, and takes in the open day's earlier lessons" {
  var kept = bad_week()
  kept.apply(monday, :assign(joint_games, sue))
  expect keep_on(edit kept, monday, joint_games)?.teacher == ben
  for date in [monday, march(8)] { expect periods_held(kept, date, sue) == [1, 3] }
}

test "a lesson stays open if they're covering another then, and nobody is replaced" {
  var kept = bad_week()
  kept.apply(monday, :assign(first_maths, sue))
  kept.apply(monday, :assign(Session { period: 2, lesson: maths_8a }, dev))
  kept.apply(march(8), :assign(Session { period: 1, lesson: art_8a }, sue))

  done = keep_on(edit kept, monday, first_maths) else panic("the lesson is covered")
  expect done.days.map(day => (day.given, day.left))
    == [(0, 0), (1, 0), (0, 0), (0, 0), (0, 0), (1, 1)]
  expect periods_held(kept, monday, dev) == [2] and not kept.day(march(8)).covers.has(first_maths)
}

test "it stops where the spell does, though the teacher is out again later" {
  var kept = bad_week()
  kept.apply(march(4), :mark_present(ann, :during(3)))
  kept.apply(monday, :assign(first_maths, sue))
  _ = keep_on(edit kept, monday, first_maths)
  expect periods_held(kept, march(2), sue) == [1] and periods_held(kept, march(8), sue) == []
}

test "a lesson with no cover keeps nobody on" {
  var kept = bad_week()
  expect keep_on(edit kept, monday, first_maths) is none and kept == bad_week()
}
