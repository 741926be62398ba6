// The lists behind the tallies: every covered lesson, and every person's share of them.
import fields
import time { Date }
import ./book { Book }
import ./day { Day, Session, in_order }
import ./school { Person, School, StaffId }
import ./tallies { Tallies, Term, all_covered, lessons_covered }

pub data Covered { date: Date, period: Int, lesson: Text, room: Text, cover: Text }
pub Covered is fields.Fields

pub data Share { name: Text, role: Text, count: Int }
pub Share is fields.Fields

spec fn is_row_for(
  row: Covered,
  timetable: School,
  date: Date,
  session: Session,
  id: StaffId,
) -> Bool {
  row.date == date
    and row.period == session.period
    and row.room == session.lesson.room
    and row.lesson == session.lesson.title()
    and if timetable.staff.get(id) is some(person) { row.cover == person.name }
}

pub fn covered_on(timetable: School, sheet: Day) -> List<Covered> {
  claim result.size == sheet.covers.size
  claim every session, id in sheet.covers {
    any row in result { is_row_for(row, timetable, sheet.date, session, id) }
  }

  claim every row in result {
    any session, id in sheet.covers { is_row_for(row, timetable, sheet.date, session, id) }
  }

  in_order(sheet.covers.keys()).map(session => Covered {
    date: sheet.date,
    period: session.period,
    lesson: session.lesson.title(),
    room: session.lesson.room,
    cover: timetable.name_of(sheet.covers[session]),
  })
}

pub fn covered_in(kept: Book, term: Term) -> List<Covered> {
  // Each of the term's covered lessons has a row, and there are no others.
  claim result.size == all_covered(kept.days.values(), kept.holidays, term)
  claim every date, sheet in kept.days {
    every session, id in sheet.covers {
      if term.counts(date, kept.holidays) {
        any row in result { is_row_for(row, kept.timetable, date, session, id) }
      }
    }
  }

  claim every row in result {
    term.counts(row.date, kept.holidays) and any session, id in kept.day(row.date).covers {
      is_row_for(row, kept.timetable, row.date, session, id)
    }
  }

  sheets = kept.days.values()
  var rows = List<Covered>()
  for at, sheet in sheets {
    // The claims hold for the sheets that have been listed so far.
    invariant rows.size == all_covered(sheets[..at], kept.holidays, term)
    invariant every done in sheets[..at] {
      every session, id in done.covers {
        if term.counts(done.date, kept.holidays) {
          any row in rows { is_row_for(row, kept.timetable, done.date, session, id) }
        }
      }
    }

    invariant every row in rows {
      term.counts(row.date, kept.holidays) and any session, id in kept.day(row.date).covers {
        is_row_for(row, kept.timetable, row.date, session, id)
      }
    }

    if term.counts(sheet.date, kept.holidays) { rows.append(covered_on(kept.timetable, sheet)) }
  }

  rows.sort_by(row => row.date)
  rows
}

// Someone who has left is listed only if they covered in this term.
spec fn is_listed(kept: Book, term: Term, id: StaffId, person: Person) -> Bool {
  not person.has_left or lessons_covered(kept.days.values(), kept.holidays, term, id) != 0
}

spec fn is_share_of(share: Share, kept: Book, term: Term, id: StaffId, person: Person) -> Bool {
  share.name == person.name
    and share.count == lessons_covered(kept.days.values(), kept.holidays, term, id)
}

pub fn shares_in(kept: Book, term: Term) -> List<Share> {
  spec staff = kept.timetable.staff
  claim result.size == staff.count((id, person) => is_listed(kept, term, id, person))
  claim every id, person in staff {
    if is_listed(kept, term, id, person) {
      any share in result { is_share_of(share, kept, term, id, person) }
    }
  }

  claim every share in result {
    any id, person in staff {
      is_listed(kept, term, id, person) and is_share_of(share, kept, term, id, person)
    }
  }

  claim result.sum(share => share.count)
    == staff.keys().sum(id => lessons_covered(kept.days.values(), kept.holidays, term, id))

  counts = Tallies(kept, term)
  var shares = List<Share>()
  for id, person in kept.timetable.staff {
    if person.has_left and counts.of(id) == 0 { continue }
    role = if person.has_left { "Has left" } else { person.role.label }
    shares.push(Share { name: person.name, role, count: counts.of(id) })
  }

  shares.sorted_by(share => share.name[..])
}
