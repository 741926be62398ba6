import ./day { Session }
import ./school { Slot, StaffId }
import ./small_school { ann, art_8a, ben, cat, dev, maths_7a, monday, small_school, sue, tuesday }

const first_maths = Session { period: 1, lesson: maths_7a }

fn covered_on_both_days() -> Book {
  var kept = Book(small_school())
  for date in [monday, tuesday] {
    kept.apply(date, :mark_absent(ann, :all_day))
    kept.apply(date, :assign(first_maths, cat))
  }

  kept
}

test "a new planning period reopens today's cover, and files yesterday as it was" {
  var kept = covered_on_both_days(), timetable = small_school()
  for weekday in 1..=2 {
    timetable.staff[cat].set_duty(Slot { weekday, period: 1 }, :planning)
  }

  kept.revise(timetable, tuesday, :reopen)

  expect kept.day(tuesday).covers.is_empty() and not kept.day(tuesday).is_filed
  expect kept.day(monday).covers.get(first_maths) == cat and kept.day(monday).is_filed
  expect not kept.apply(monday, :reopen(first_maths))
}

test "a new planning period leaves the cover that still fits, today and later" {
  first_art = Session { period: 1, lesson: art_8a }
  var kept = covered_on_both_days(), timetable = small_school()
  kept.apply(monday, :mark_absent(ben, :all_day))
  kept.apply(monday, :assign(first_art, sue))
  timetable.staff[cat].set_duty(Slot { weekday: 1, period: 1 }, :planning)

  kept.revise(timetable, monday, :reopen)

  expect kept.day(monday).covers.into_list() == [(first_art, sue)]
  expect kept.day(tuesday) == covered_on_both_days().day(tuesday)
}

test "a change that has nothing to do with yesterday leaves it open to correction" {
  var kept = covered_on_both_days()
  kept.revise(School { ..small_school(), name: "New name" }, tuesday, none)
  expect kept.apply(monday, :assign(first_maths, sue))
}

test "yesterday is filed if an edit would give it a lesson to cover that it never had" {
  // Cat took Games without Ben, and has left since.
  var kept = Book(small_school()), timetable = small_school()
  kept.apply(monday, :mark_absent(ben, :during(3)))
  timetable.staff[cat].has_left = true
  kept.revise(timetable, tuesday, none)
  expect kept.day(monday).is_filed
}

test "yesterday isn't filed for an edit to a lesson that its teacher was in for" {
  var kept = Book(small_school()), timetable = small_school()
  kept.apply(monday, :mark_absent(ann, :during(1)))
  timetable.staff[ann].set_duty(Slot { weekday: 1, period: 2 }, :free)
  kept.revise(timetable, tuesday, none)
  expect kept.apply(monday, :assign(first_maths, sue))
}

test "forgetting earlier days keeps the first day that's asked for" {
  var kept = covered_on_both_days()
  kept.forget_days_before(tuesday)
  expect kept.days.keys() == [tuesday]
}

test "a book reads back as it was saved, unless it has been edited to break a rule" {
  saved = json.encode(covered_on_both_days())
  expect json.try_decode<Book>(saved) == covered_on_both_days()

  // Dev, who is number 4, has planning time then.
  tampered = saved.replace(`"M1"}},3]`, `"M1"}},4]`)
  expect tampered != saved and json.try_decode<Book>(tampered) is none
}

// This is saved just as a book is, but can hold anything.
data Unchecked { timetable: School, days: Map<Date, Day> }
Unchecked is Json

type Damage =
  | cover_is_absent
  | cover_is_teaching
  | cover_is_planning
  | cover_is_off
  | cover_has_left
  | cover_is_unknown
  | cover_has_two_lessons
  | teacher_is_in
  | class_is_away
  | lesson_has_gone
  | wrong_date

test "a saved book is refused for each way in which its cover can be wrong" {
  kept = covered_on_both_days()
  var saved = Unchecked { timetable: kept.timetable, days: kept.days }
  expect json.try_decode<Book>(json.encode(saved)) == kept

  first = Slot { weekday: 1, period: 1 }
  edit sheet = saved.days[monday]
  edit staff = saved.timetable.staff
  match Damage.all[each(0..Damage.all.size)] {
    :cover_is_absent => sheet.absent.mark(cat, :during(1))
    :cover_is_teaching => sheet.covers[first_maths] = ben
    :cover_is_planning => sheet.covers[first_maths] = dev
    :cover_is_off => staff[cat].set_duty(first, :off)
    :cover_has_left => staff[cat].has_left = true
    :cover_is_unknown => sheet.covers[first_maths] = StaffId(99)
    :cover_has_two_lessons => {
      sheet.absent.mark(ben, :during(1))
      sheet.covers[Session { period: 1, lesson: art_8a }] = cat
    }
    :teacher_is_in => sheet.absent.unmark(ann, :during(1))
    :class_is_away => sheet.trips.mark("7A", :during(1))
    :lesson_has_gone => staff[ann].set_duty(first, :free)
    :wrong_date => sheet.date = tuesday
  }

  expect json.try_decode<Book>(json.encode(saved)) is none
}
