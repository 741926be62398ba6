import time { Date }
import ./book { Book }
import ./school { Duty, Slot }
import ./small_school { ann, ben, cat, dev, games, maths_7a, monday, small_school }

const last_week = Date { year: 2027, month: 2, day: 22 }
const next_week = Date { year: 2027, month: 3, day: 8 }

fn in_room(lesson: Lesson, room: Text) -> Lesson { Lesson { ..lesson, room } }

// Makes one edit to these people's Monday, and returns the number of lessons that lost their work.
fn change(edit kept: Book, period: Int, duties: [(StaffId, Duty)]) -> Int {
  before = copy kept
  var timetable = copy kept.timetable
  for (id, duty) in duties {
    timetable.staff[id].set_duty(Slot { weekday: 1, period }, duty)
  }

  kept.revise(timetable, monday, :reopen)
  kept.work_lost_since(before, monday)
}

fn work_on(kept: Book, date: Date) -> List<Text> {
  kept.day(date).work_set.map((session, work) => "{session.lesson.room}: {work}").sorted()
}

fn set_on_three_mondays() -> Book {
  var kept = Book(small_school())
  for date in [last_week, monday, next_week] {
    kept.apply(date, :set_work(Session { period: 1, lesson: maths_7a }, "Page 40"))
  }

  kept
}

// Ann and Cat each have half of 7A for Maths, in M1 and M2.
fn two_sets() -> Book {
  var kept = set_on_three_mondays()
  _ = change(edit kept, 1, [(cat, :teaching(in_room(maths_7a, "M2")))])
  kept.apply(monday, :set_work(Session { period: 1, lesson: in_room(maths_7a, "M2") }, "Page 4"))
  kept
}

test "work follows a room change from today on" {
  var kept = set_on_three_mondays()
  expect change(edit kept, 1, [(ann, :teaching(in_room(maths_7a, "M2")))]) == 0
  expect work_on(kept, last_week) == ["M1: Page 40"]
  for date in [monday, next_week] { expect work_on(kept, date) == ["M2: Page 40"] }
}

test "teachers who part both keep the work, and have it just once when they join again" {
  var kept = Book(small_school())
  kept.apply(monday, :set_work(Session { period: 3, lesson: games }, "Relays"))
  expect change(edit kept, 3, [(ben, :teaching(in_room(games, "Hall")))]) == 0
  expect work_on(kept, monday) == ["Gym: Relays", "Hall: Relays"]
  expect change(edit kept, 3, [(cat, :teaching(in_room(games, "Hall")))]) == 0
  expect work_on(kept, monday) == ["Hall: Relays"]
}

test "lessons that swap rooms keep their own work, and those that join keep both" {
  var kept = two_sets()
  expect change(edit kept, 1, [
    (ann, :teaching(in_room(maths_7a, "M2"))),
    (cat, :teaching(maths_7a)),
  ]) == 0
  expect work_on(kept, monday) == ["M1: Page 4", "M2: Page 40"]
  expect change(edit kept, 1, [(ann, :teaching(maths_7a))]) == 0
  expect work_on(kept, monday) == ["M1: Page 40\nPage 4"]
}

test "a lesson's work replaces any that an earlier lesson left in its new room" {
  var kept = two_sets()
  expect change(edit kept, 1, [(cat, :free)]) == 1
  expect change(edit kept, 1, [(ann, :teaching(in_room(maths_7a, "M2")))]) == 0
  expect work_on(kept, monday) == ["M2: Page 40"]
}

test "lost work is counted once, from today on, and not if it's blank or has a new teacher" {
  var kept = set_on_three_mondays()
  expect change(edit kept, 1, [(ann, :free), (cat, :teaching(maths_7a))]) == 0
  expect change(edit kept, 1, [(cat, :free)]) == 2
  expect change(edit kept, 1, [(dev, :free)]) == 0

  expect change(edit kept, 1, [(ann, :teaching(maths_7a))]) == 0
  kept.apply(monday, :set_work(Session { period: 1, lesson: maths_7a }, ""))
  expect change(edit kept, 1, [(ann, :planning)]) == 1
}
