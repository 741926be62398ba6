// How often each person has covered in a term. Nothing is stored for this: it's counted afresh
// from the days' sheets, so there's no counter for a reassignment to leave behind.
import time { Date }
import ./book { Book }
import ./day { Day, Session }
import ./facts { lessons_held }
import ./holidays { Holiday, is_holiday }
import ./school { StaffId }

// A term runs from its first day until the next one begins. An end that's none is open.
pub data Term { start: Date?, next_start: Date? }

pub fn Term.has(self, date: Date) -> Bool {
  not (@start is some(first) and date < first) and not (@next_start is some(next) and date >= next)
}

// Cover that was arranged before its day became a holiday is set aside, since there's no lesson.
pub fn Term.counts(self, date: Date, holidays: Set<Holiday>) -> Bool {
  // Other claims rely on this, so it's pinned down here.
  claim result
    == (@has(date) and every holiday in holidays { date < holiday.first or date > holiday.last })

  @has(date) and not is_holiday(date, holidays)
}

pub fn term_of(date: Date, starts: Set<Date>) -> Term {
  claim result.has(date)
  claim every start in starts { not result.has(start) or result.start == start }
  claim if result.start is some(first) { starts.has(first) }
  claim if result.next_start is some(next) { starts.has(next) }

  // Two days are in the same term unless a term starts after one of them, and by the other.
  claim every other: Date {
    result.has(other) == not any start in starts { date < start <= other or other < start <= date }
  }

  Term {
    start: starts.keys().filter(start => start <= date).max(),
    next_start: starts.keys().filter(start => start > date).min(),
  }
}

pub fn covers_by(sheet: Day, id: StaffId) -> Int {
  claim result == lessons_held(sheet, id)

  sheet.covers.values().count(holder => holder == id)
}

// The number of lessons in the term whose cover is this person.
pub spec fn lessons_covered(sheets: [Day], holidays: Set<Holiday>, term: Term, id: StaffId) -> Int {
  sheets.sum(sheet => if term.counts(sheet.date, holidays) { lessons_held(sheet, id) } else { 0 })
}

pub type Tallies { counts: Map<StaffId, Int> }

pub fn Tallies.of(self, id: StaffId) -> Int { @counts.get(id) else 0 }

pub spec fn all_covered(sheets: [Day], holidays: Set<Holiday>, term: Term) -> Int {
  sheets.sum(sheet => if term.counts(sheet.date, holidays) { sheet.covers.size } else { 0 })
}

pub fn Tallies.new(kept: Book, term: Term) -> Tallies {
  claim every id: StaffId {
    result.of(id) == lessons_covered(kept.days.values(), kept.holidays, term, id)
  }

  // SPEC.md: term tallies count each covered lesson exactly once.
  claim result.counts.values().sum() == all_covered(kept.days.values(), kept.holidays, term)

  sheets = kept.days.values()
  var counted = Tallies { counts: Map() }
  for at, sheet in sheets {
    // Both claims hold for the sheets that have been counted so far.
    invariant every id: StaffId {
      counted.of(id) == lessons_covered(sheets[..at], kept.holidays, term, id)
    }

    invariant counted.counts.values().sum() == all_covered(sheets[..at], kept.holidays, term)

    if term.counts(sheet.date, kept.holidays) { counted.add(sheet.covers.values()) }
  }

  counted
}

fn Tallies.add(edit self, holders: [StaffId]) {
  claim every id: StaffId {
    @of(id) == (old self).of(id) + holders.count(holder => holder == id)
  }

  claim @counts.values().sum() == (old @counts).values().sum() + holders.size

  for id in holders { @counts.get_or_insert(id, 0) += 1 }
}

// Giving someone a lesson adds one to their tally, and takes one from whoever had it before. No
// other tally moves, so a lesson counts once however often it's reassigned.
pub proof fn assigning_moves_one_count(
  before: Book,
  term: Term,
  date: Date,
  session: Session,
  chosen: StaffId,
  anyone: StaffId,
) {
  require term.counts(date, before.holidays)
  claim if before.with_change(date, :assign(session, chosen)) is some(after) {
    gained = if anyone == chosen { 1 } else { 0 }
    lost = if before.day(date).covers.get(session) == anyone { 1 } else { 0 }
    lessons_covered(after.days.values(), after.holidays, term, anyone)
      == lessons_covered(before.days.values(), before.holidays, term, anyone) + gained - lost
  }
}

// The number on a holiday's row is just what the tallies gain, over all terms, if it's removed.
pub proof fn a_holiday_promises_what_comes_back(
  kept: Book,
  holiday: Holiday,
  others: Set<Holiday>,
) {
  spec all_time = Term { start: none, next_start: none }

  require kept.holidays.has(holiday)
  require every other: Holiday {
    others.has(other) == (kept.holidays.has(other) and other != holiday)
  }

  claim kept.cover_set_aside(holiday)
    == all_covered(kept.days.values(), others, all_time)
      - all_covered(kept.days.values(), kept.holidays, all_time)

  each_sheet_adds_its_share(kept.days.values(), holiday, kept.holidays, others)
}

// The same for any list of sheets, by induction on the last of them.
proof fn each_sheet_adds_its_share(
  sheets: [Day],
  holiday: Holiday,
  holidays: Set<Holiday>,
  others: Set<Holiday>,
) {
  spec all_time = Term { start: none, next_start: none }

  require holidays.has(holiday)
  require every other: Holiday {
    others.has(other) == (holidays.has(other) and other != holiday)
  }

  claim sheets.sum(sheet => if holiday.has_alone(sheet.date, holidays) {
    sheet.covers.size
  } else {
    0
  }) == all_covered(sheets, others, all_time) - all_covered(sheets, holidays, all_time)

  if sheets.size > 0 {
    date = sheets[sheets.size - 1].date
    prove every other in others { holidays.has(other) and other != holiday }
    prove if holiday.has_alone(date, holidays) {
      every other in others { not other.has(date) }
    }

    prove is_holiday(date, holidays) == (holiday.has(date) or is_holiday(date, others))
    prove holiday.has_alone(date, holidays) == (holiday.has(date) and not is_holiday(date, others))
    prove all_time.counts(date, others) == not is_holiday(date, others)
    prove all_time.counts(date, holidays) == not is_holiday(date, holidays)
    each_sheet_adds_its_share(sheets[..sheets.size - 1], holiday, holidays, others)
  }
}
