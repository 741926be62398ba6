// Who is offered for a lesson, what the secretary is told about each of them, and in what order.
import time { Date }
import ./book { Book }
import ./day { Day, Session }
import ./facts { is_freed_by_a_trip, is_unharmed, lessons_held }
import ./names { is_same_name }
import ./plan { staff_room }
import ./school { Period, Person, School, Slot, StaffId }
import ./tallies { Tallies, Term, lessons_covered }

pub table Source | label: Str {
  freed          | "Class away"
  substitute     | "Substitute"
  free_period    | "Free period"
}

pub data Offer {
  key id: StaffId,
  name: Text,
  source: Source,
  teaches_subject: Bool,
  comes_from: Text,
  metres: Int?,
  term_count: Int,
  day_count: Int,
}

// Everyone who could take the lesson, best first. That includes whoever has it now.
pub fn offers_for(timetable: School, sheet: Day, counts: Tallies, session: Session) -> List<Offer> {
  // SPEC.md: nobody is offered during a lesson they still teach or a protected planning period.
  claim every offer in result { is_unharmed(timetable, sheet, offer.id, session) }

  claim every id, _ in timetable.staff {
    if is_unharmed(timetable, sheet, id, session) {
      any offer in result { offer.id == id }
    }
  }

  claim result.all_distinct(offer => offer.id)
  claim every offer in result { tells_the_truth(offer, timetable, sheet, counts, session) }
  claim every later in 0..result.size {
    every earlier in 0..later { not is_better(result[later], result[earlier]) }
  }

  available = timetable.staff.keys().filter(id => sheet.can_cover(timetable, id, session))
  available.map(id => describe(timetable, sheet, counts, session, id)).sorted_by(rank)
}

// What is shown beside a name. Where a walk starts, and how long it is, are only tested.
spec fn tells_the_truth(
  offer: Offer,
  timetable: School,
  sheet: Day,
  counts: Tallies,
  session: Session,
) -> Bool {
  person = timetable.staff.get(offer.id) else return false
  is_freed = is_freed_by_a_trip(timetable, sheet, offer.id, session.period)

  offer.name == person.name
    and offer.term_count == counts.of(offer.id)
    and offer.day_count == lessons_held(sheet, offer.id)
    and (offer.source == :freed) == is_freed
    and (offer.source == :substitute) == (person.role == :substitute and not is_freed)
    and offer.teaches_subject == knows_subject(person, session.lesson.subject)
    and offer.metres == timetable.plan.metres(offer.comes_from, session.lesson.room)
}

spec fn knows_subject(person: Person, subject: Text) -> Bool {
  opaque

  is_timetabled = any _, duty in person.week {
    duty is :teaching(lesson) and is_same_name(lesson.subject, subject)
  }

  is_timetabled or any other in person.other_subjects { is_same_name(other, subject) }
}

// The order of the offers, as README.md gives it. A walk that isn't known counts as the longest.
spec fn is_better(one: Offer, other: Offer) -> Bool {
  if (one.source == :free_period) != (other.source == :free_period) {
    return other.source == :free_period
  }

  if one.teaches_subject != other.teaches_subject { return one.teaches_subject }
  if one.source != other.source { return one.source == :freed }
  if one.term_count != other.term_count { return one.term_count < other.term_count }
  one.metres is some(walk) and walk < (other.metres else Int.max_value())
}

// The tally beside an offer is the number of lessons that the book has that person covering.
pub proof fn each_offer_shows_its_tally(kept: Book, term: Term, date: Date, session: Session) {
  claim if Tallies(kept, term) returns counts
      and offers_for(kept.timetable, kept.day(date), counts, session) returns offered {
    every offer in offered {
      offer.term_count == lessons_covered(kept.days.values(), kept.holidays, term, offer.id)
    }
  }
}

fn describe(
  timetable: School,
  sheet: Day,
  counts: Tallies,
  session: Session,
  id: StaffId,
) -> Offer {
  claim result.id == id
  claim tells_the_truth(result, timetable, sheet, counts, session)

  person = timetable.staff[id]
  comes_from = room_before(timetable, sheet, id, session.period) else staff_room
  Offer {
    id,
    name: person.name,
    source: source_of(timetable, sheet, id, session.period),
    teaches_subject: teaches(person, session.lesson.subject),
    comes_from,
    metres: timetable.plan.metres(comes_from, session.lesson.room),
    term_count: counts.of(id),
    day_count: tallies.covers_by(sheet, id),
  }
}

fn teaches(person: Person, subject: Text) -> Bool {
  claim result == knows_subject(person, subject)

  person.subjects().any(own => is_same_name(own, subject))
}

pub fn source_of(timetable: School, sheet: Day, id: StaffId, period: Period) -> Source {
  if sheet.is_freed(timetable, id, period) { return :freed }
  if timetable.staff.get(id)?.role == :substitute { :substitute } else { :free_period }
}

// Where someone is teaching or covering in the period before this one. A teacher starts the day in
// their usual room.
fn room_before(timetable: School, sheet: Day, id: StaffId, period: Period) -> Text? {
  previous = Period.of(period - 1) else return timetable.staff[id].usual_room()
  if sheet.absent.has(id, previous) { return none }
  for session, holder in sheet.covers {
    if holder == id and session.period == previous { return session.lesson.room }
  }

  lesson = try sheet.duty(timetable, id, previous).lesson()
  if sheet.goes_ahead(lesson, previous) { lesson.room } else { none }
}

// A free period is the last resort. Then a subject match counts most, and a freed teacher goes
// before a substitute, who has to be paid. Ties go to the lower tally, and then the shorter walk.
fn rank(offer: Offer) -> (Bool, Bool, Bool, Int, Int) {
  (
    offer.source is :free_period,
    not offer.teaches_subject,
    offer.source is :substitute,
    offer.term_count,
    offer.metres else Int.max_value(),
  )
}
