// Fills a day's open lessons from the offers. It only proposes, and the book decides.
import time { Date }
import ./book { Book, has_the_same_settings }
import ./day { Day, Session }
import ./facts { is_left_alone, is_unharmed }
import ./offers { offers_for }
import ./school { School, StaffId }
import ./tallies { Tallies, Term, term_of }

// Subject matches are made first, so that a specialist isn't spent on someone else's subject.
// Returns the number of lessons that were filled.
pub fn fill_open_lessons(edit kept: Book, date: Date) -> ignorable Int {
  claim only_adds_cover(old kept, kept, date)
  claim result == kept.day(date).covers.size - (old kept).day(date).covers.size

  // No lesson is left open that someone could take.
  claim kept.day(date).is_filed
    or every session: Session { not could_be_filled(kept.timetable, kept.day(date), session) }

  matched = fill_each(edit kept, date, needs_match: true)
  matched + fill_each(edit kept, date)
}

// Every lesson that had cover has the same person, and nothing has changed but that day's cover.
spec fn only_adds_cover(before: Book, after: Book, date: Date) -> Bool {
  has_gained_cover(before.day(date), after.day(date))
    and identical(after.timetable, before.timetable)
    and has_the_same_settings(after, before)
    and every other: Date {
      other == date or identical(after.days.get(other), before.days.get(other))
    }
}

spec fn has_gained_cover(was: Day, now: Day) -> Bool {
  identical(now, Day { ..was, covers: now.covers })
    and every session, id in was.covers { now.covers.get(session) == id }
}

spec fn could_be_filled(timetable: School, sheet: Day, session: Session) -> Bool {
  opaque

  is_left_alone(timetable, sheet, session)
    and not sheet.covers.has(session)
    and any id: StaffId { is_unharmed(timetable, sheet, id, session) }
}

// More cover never frees anyone, so a lesson that has been tried needn't be tried again.
proof fn stays_covered_or_stuck(timetable: School, was: Day, now: Day) {
  require has_gained_cover(was, now)

  claim every session: Session {
    if could_be_filled(timetable, now, session) { could_be_filled(timetable, was, session) }
  }
}

fn fill_each(edit kept: Book, date: Date, needs_match: Bool = false) -> Int {
  claim only_adds_cover(old kept, kept, date)
  claim result == kept.day(date).covers.size - (old kept).day(date).covers.size
  claim needs_match
    or kept.day(date).is_filed
    or every session: Session { not could_be_filled(kept.timetable, kept.day(date), session) }

  term = term_of(date, kept.term_starts)
  open = kept.day(date).open_gaps(kept.timetable)
  var filled = 0
  for at, session in open {
    invariant only_adds_cover(old kept, kept, date)
    invariant filled == kept.day(date).covers.size - (old kept).day(date).covers.size
    invariant every later in at..open.size { not kept.day(date).covers.has(open[later]) }
    invariant needs_match
      or kept.day(date).is_filed
      or every tried in open[..at] { not could_be_filled(kept.timetable, kept.day(date), tried) }

    spec was = kept.day(date)
    if fill_one(edit kept, date, term, session, needs_match) { filled += 1 }
    proof stays_covered_or_stuck(kept.timetable, was, kept.day(date))
  }

  filled
}

// Returns whether the lesson was given to its best offer.
fn fill_one(edit kept: Book, date: Date, term: Term, session: Session, needs_match: Bool) -> Bool {
  proved require not kept.day(date).covers.has(session)
  claim only_adds_cover(old kept, kept, date)
  claim kept.day(date).covers.size == (old kept).day(date).covers.size + Int(result)
  claim needs_match
    or kept.day(date).is_filed
    or not could_be_filled(kept.timetable, kept.day(date), session)

  offered = offers_for(kept.timetable, kept.day(date), Tallies(kept, term), session)
  best = offered.first() else return false
  (best.teaches_subject or not needs_match) and kept.apply(date, :assign(session, best.id))
}
