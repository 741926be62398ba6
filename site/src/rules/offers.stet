// Who is offered for a lesson, what the secretary is told about each of them, and in what order.
import ./day { Day, Session }
import ./facts { is_unharmed }
import ./plan { staff_room }
import ./school { Period, School, Slot, StaffId, is_same_name }
import ./tallies { Tallies }

pub table Source | label: Str {
  freed          | "Class away"
  substitute     | "Substitute"
  free_period    | "Free period"
}

pub data Offer {
  key id: StaffId,
  name: Text,
  source: Source,
  teaches_subject: Bool,
  comes_from: Text,
  metres: Int?,
  term_count: Int,
  day_count: Int,
}

// Everyone who could take the lesson, best first. That includes whoever has it now.
pub fn offers_for(timetable: School, sheet: Day, term: Tallies, session: Session) -> List<Offer> {
  claim every offer in result { is_unharmed(timetable, sheet, offer.id, session) }
  claim every offer in result { sheet.can_cover(timetable, offer.id, session) }
  claim every id, _ in timetable.staff {
    if is_unharmed(timetable, sheet, id, session) {
      any offer in result { offer.id == id }
    }
  }

  available = timetable.staff.keys().filter(id => sheet.can_cover(timetable, id, session))
  available.map(id => describe(timetable, sheet, term, session, id)).sorted_by(rank)
}

fn describe(timetable: School, sheet: Day, term: Tallies, session: Session, id: StaffId) -> Offer {
  claim result.id == id

  person = timetable.staff[id]
  comes_from = room_before(timetable, sheet, id, session.period) else staff_room
  Offer {
    id,
    name: person.name,
    source: source_of(timetable, sheet, id, session.period),
    teaches_subject: person.subjects()
      .any(subject => is_same_name(subject, session.lesson.subject)),
    comes_from,
    metres: timetable.plan.metres(comes_from, session.lesson.room),
    term_count: term.of(id),
    day_count: tallies.covers_by(sheet, id),
  }
}

pub fn source_of(timetable: School, sheet: Day, id: StaffId, period: Period) -> Source {
  if sheet.is_freed(timetable, id, period) { return :freed }
  if timetable.staff.get(id)?.role == :substitute { :substitute } else { :free_period }
}

// Where someone is teaching or covering in the period before this one. A teacher starts the day in
// their usual room.
fn room_before(timetable: School, sheet: Day, id: StaffId, period: Period) -> Text? {
  previous = Period.of(period - 1) else return timetable.staff[id].usual_room()
  if sheet.absent.has(id, previous) { return none }
  for session, holder in sheet.covers {
    if holder == id and session.period == previous { return session.lesson.room }
  }

  lesson = try sheet.duty(timetable, id, previous).lesson()
  if sheet.goes_ahead(lesson, previous) { lesson.room } else { none }
}

// A free period is the last resort. Then a subject match counts most, and a freed teacher goes
// before a substitute, who has to be paid. Ties go to the lower tally, and then the shorter walk.
fn rank(offer: Offer) -> (Bool, Bool, Bool, Int, Int) {
  (
    offer.source is :free_period,
    not offer.teaches_subject,
    offer.source is :substitute,
    offer.term_count,
    offer.metres else Int.max_value(),
  )
}
