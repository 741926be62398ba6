// How often each person has covered in a term. Nothing is stored for this: it's counted afresh
// from the days' sheets, so there's no counter for a reassignment to leave behind.
import time { Date }
import ./book { Book }
import ./changes { Change }
import ./day { Day, Session }
import ./school { StaffId }

// A term runs from its first day until the next one begins. An end that's none is open.
pub data Term { start: Date?, next_start: Date? }

pub fn Term.has(self, date: Date) -> Bool {
  not (@start is some(first) and date < first) and not (@next_start is some(next) and date >= next)
}

pub fn term_of(date: Date, starts: Set<Date>) -> Term {
  claim result.has(date)

  Term {
    start: starts.keys().filter(start => start <= date).max(),
    next_start: starts.keys().filter(start => start > date).min(),
  }
}

pub fn covers_by(sheet: Day, id: StaffId) -> Int {
  sheet.covers.values().count(holder => holder == id)
}

// The number of lessons in the term whose cover is this person.
spec fn lessons_covered(kept: Book, term: Term, id: StaffId) -> Int {
  kept.days.values().sum(sheet => if term.has(sheet.date) { covers_by(sheet, id) } else { 0 })
}

pub type Tallies { counts: Map<StaffId, Int> }

pub fn Tallies.of(self, id: StaffId) -> Int { @counts.get(id) else 0 }

pub fn Tallies.new(kept: Book, term: Term) -> Tallies {
  claim every id: StaffId { result.of(id) == lessons_covered(kept, term, id) }

  var counts = Map<StaffId, Int>()
  for _, sheet in kept.days {
    if not term.has(sheet.date) { continue }
    for _, holder in sheet.covers { counts.get_or_insert(holder, 0) += 1 }
  }

  Tallies { counts }
}

// Giving someone a lesson adds one to their tally, and takes one from whoever had it before. No
// other tally moves, so a lesson counts once however often it's reassigned.
pub proof fn assigning_moves_one_count(
  before: Book,
  term: Term,
  date: Date,
  session: Session,
  chosen: StaffId,
  anyone: StaffId,
) {
  require term.has(date)
  claim if changed(before, date, :assign(session, chosen)) is some(after) {
    gained = if anyone == chosen { 1 } else { 0 }
    lost = if before.day(date).covers.get(session) == anyone { 1 } else { 0 }
    lessons_covered(after, term, anyone) == lessons_covered(before, term, anyone) + gained - lost
  }
}

spec fn changed(before: Book, date: Date, change: Change) -> Book? {
  var after = copy before
  if after.apply(date, change) { after } else { none }
}
