import ./book { Book }
import ./changes { Change }
import ./school { Person }
import ./small_school {
  ann, art_8a, ben, cat, dev, maths_7a, maths_8a, monday, small_school, sue, tuesday,
}

const first_maths = Session { period: 1, lesson: maths_7a }
const first_art = Session { period: 1, lesson: art_8a }
const second_maths = Session { period: 2, lesson: maths_8a }

fn monday_after(steps: [Change], timetable: School = small_school()) -> Book {
  var kept = Book(timetable)
  for step in steps { expect kept.apply(monday, step) }
  kept
}

fn offered(kept: Book, session: Session) -> List<Offer> {
  term = Tallies(kept, tallies.term_of(monday, Set()))
  offers_for(kept.timetable, kept.day(monday), term, session)
}

test "a substitute goes before a free period, even a specialist's" {
  kept = monday_after([:mark_absent(ann, :all_day)])
  expect offered(kept, first_maths).map(offer => (offer.id, offer.source, offer.teaches_subject))
    == [(sue, Source.substitute, false), (cat, Source.free_period, true)]
}

test "a freed teacher goes before a substitute, unless only the substitute has the subject" {
  without_ann = monday_after([:mark_absent(ann, :all_day), :send_away("8A", :all_day)])
  expect offered(without_ann, first_maths).map(offer => offer.id) == [ben, sue, cat]

  without_ben = monday_after([:mark_absent(ben, :all_day), :send_away("7A", :all_day)])
  expect offered(without_ben, first_art).map(offer => offer.id) == [sue, ann, cat]
}

test "between equals the shorter walk wins, but not against a lower tally" {
  var timetable = small_school()
  eve = timetable.hire(Person { name: "Eve" })
  timetable.staff[eve].set_duty(Slot { weekday: 1, period: 1 }, :teaching(school.Lesson {
    ..art_8a,
    room: "M2",
  }))

  var kept = monday_after([:mark_absent(ann, :all_day)], timetable)
  expect offered(kept, second_maths).map(offer => offer.id) == [sue, eve, dev]

  kept.apply(tuesday, :mark_absent(ann, :all_day))
  kept.apply(tuesday, :assign(first_maths, eve))
  expect offered(kept, second_maths).map(offer => (offer.id, offer.term_count, offer.day_count))
    == [(sue, 0, 0), (dev, 0, 0), (eve, 1, 0)]
}

test "a walk starts from the last lesson or cover, or else from the staff room" {
  kept = monday_after([
    :mark_absent(ben, :during(1)),
    :assign(first_art, sue),
    :send_away("7A", :during(2)),
  ])
  (timetable, sheet) = (kept.timetable, kept.day(monday))
  expect room_before(timetable, sheet, ann, 1) == "M1"
  expect room_before(timetable, sheet, sue, 1) is none
  expect room_before(timetable, sheet, ann, 2) == "M1"
  expect room_before(timetable, sheet, sue, 2) == "A1"
  expect room_before(timetable, sheet, ben, 2) is none
  expect room_before(timetable, sheet, cat, 3) is none
  expect offered(kept, first_art).map(offer => offer.metres else -1) == [50, 70]
}

test "an offer's tally has all of the term's cover, earlier and later, and no other term's" {
  var kept = Book(small_school())
  mondays = [-14, -7, 0, 7, 14].map(days => monday.plus_days(days) else panic("it's a date"))
  for date in mondays {
    kept.apply(date, :mark_absent(ann, :all_day))
    for session in [first_maths, second_maths] { kept.apply(date, :assign(session, sue)) }
  }

  kept.apply(monday, :assign(first_maths, cat))
  term = Tallies(kept, tallies.term_of(monday, Set.of([mondays[1], mondays[4]])))
  figures = offers_for(kept.timetable, kept.day(monday), term, first_maths)
    .map(offer => (offer.id, offer.term_count, offer.day_count))
  expect figures == [(sue, 5, 1), (cat, 1, 1)]
}
