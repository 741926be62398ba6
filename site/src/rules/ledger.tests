import ./small_school { ann, cat, dev, maths_7a, maths_8a, monday, small_school, sue, tuesday }

const all_time = Term { start: none, next_start: none }

// Tuesday is entered first. Then Sue, who has covered, and Dev, who hasn't, both leave.
fn after_two_have_left() -> Book {
  first_maths = Session { period: 1, lesson: maths_7a }
  var kept = Book(small_school()), timetable = small_school()
  for date in [tuesday, monday] { kept.apply(date, :mark_absent(ann, :all_day)) }
  kept.apply(tuesday, :assign(first_maths, cat))
  kept.apply(monday, :assign(Session { period: 2, lesson: maths_8a }, sue))
  kept.apply(monday, :assign(first_maths, sue))
  for id in [dev, sue] { timetable.staff[id].has_left = true }
  kept.revise(timetable, tuesday, none)
  kept
}

fn share_rows(term: Term) -> List<Text> {
  shares_in(after_two_have_left(), term).map(share => "{share.name}, {share.role}, {share.count}")
}

test "covered lessons are listed by date and period, including those of a filed day" {
  kept = after_two_have_left()
  expect kept.day(monday).is_filed
  expect covered_in(kept, all_time)
      .map(row => "{row.date} {row.period} {row.lesson} {row.room} {row.cover}")
    == [
      "2027-03-01 1 7A Maths M1 Sue",
      "2027-03-01 2 8A Maths M1 Sue",
      "2027-03-02 1 7A Maths M1 Cat",
    ]
}

test "someone who has left is listed just for the terms in which they covered" {
  stayers: List<Text> = ["Ann, Teacher, 0", "Ben, Teacher, 0", "Cat, Teacher, 1"]
  expect share_rows(all_time) == stayers + ["Sue, Has left, 2"]
  expect share_rows(Term { start: tuesday, next_start: none }) == stayers
}
