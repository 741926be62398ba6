// Fills a day's open lessons from the offers. It only proposes, and the book decides.
import time { Date }
import ./book { Book }
import ./offers { Offer, offers_for }
import ./tallies { Tallies, term_of }

// Subject matches are made first, so that a specialist isn't spent on someone else's subject.
// Returns the number of lessons that were filled.
pub fn fill_open_lessons(edit kept: Book, date: Date) -> ignorable Int {
  matched = fill_where(edit kept, date, best => best.teaches_subject)
  matched + fill_where(edit kept, date, _ => true)
}

fn fill_where(edit kept: Book, date: Date, is_good_enough: fn(Offer) -> Bool) -> Int {
  term = term_of(date, kept.term_starts)
  var filled = 0
  for session in kept.day(date).open_gaps(kept.timetable) {
    offered = offers_for(kept.timetable, kept.day(date), Tallies(kept, term), session)
    best = offered.first() else continue
    if is_good_enough(best) and kept.apply(date, :assign(session, best.id)) { filled += 1 }
  }

  filled
}
