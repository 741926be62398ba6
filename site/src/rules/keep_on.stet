// Keeps one person on for the rest of a teacher's spell. It only proposes, and the book decides.
import time { Date }
import ./book { Book, has_the_same_settings }
import ./day { Day, Session }
import ./facts { duty_in, is_left_alone, is_unharmed }
import ./school { School, Slot, StaffId }
import ./spells { is_in_spell, spell_from }

// How many of the teacher's open lessons on one day were given, and how many are left.
pub data DayKept { date: Date, given: Int, left: Int }

pub data KeptOn { teacher: StaffId, cover: StaffId, days: List<DayKept>, skipped: List<Date> }

spec fn is_open_lesson_of(
  timetable: School,
  sheet: Day,
  teacher: StaffId,
  session: Session,
) -> Bool {
  slot = Slot { weekday: sheet.date.weekday(), period: session.period }
  duty_in(timetable, teacher, slot) == :teaching(session.lesson)
    and is_left_alone(timetable, sheet, session)
    and not sheet.covers.has(session)
}

// They gain just those of the teacher's open lessons that they could be offered, and nothing else
// about the day changes.
spec fn is_kept_on(
  timetable: School,
  was: Day,
  teacher: StaffId,
  cover: StaffId,
  now: Day,
) -> Bool {
  opaque

  identical(now, Day { ..was, covers: now.covers }) and every session: Session {
    is_given = is_open_lesson_of(timetable, was, teacher, session)
      and is_unharmed(timetable, was, cover, session)
    now.covers.get(session) == if is_given { cover } else { was.covers.get(session) }
  }
}

// Returns none, and changes nothing, if the lesson has no cover.
pub fn keep_on(edit kept: Book, first: Date, chosen: Session) -> KeptOn? {
  claim identical(kept.timetable, old kept.timetable) and has_the_same_settings(kept, old kept)
  claim result is not none or identical(kept, old kept)

  // A covered lesson is always kept on, with its own cover and for one of its own teachers.
  spec opened = (old kept).day(first)
  claim opened.is_filed or (result is none) == not opened.covers.has(chosen)
  claim if result is some(done) {
    slot = Slot { weekday: first.weekday(), period: chosen.period }
    opened.covers.get(chosen) == done.cover
      and duty_in(kept.timetable, done.teacher, slot) == :teaching(chosen.lesson)
  }

  claim if result is some(done) {
    every date: Date {
      was = (old kept).day(date)
      if is_in_spell(old kept, :person(done.teacher), first, date) and not was.is_filed {
        is_kept_on(kept.timetable, was, done.teacher, done.cover, kept.day(date))
      } else {
        identical(kept.days.get(date), old kept.days.get(date))
      }
    }
  }

  // Nobody is replaced, on any day.
  claim every date, was in old kept.days {
    every session, id in was.covers { kept.day(date).covers.get(session) == id }
  }

  sheet = kept.day(first)
  cover = try sheet.covers.get(chosen)
  teacher = try sheet.teachers_of(kept.timetable, chosen).first()
  spell = spell_from(kept, :person(teacher), first)

  var done = KeptOn { teacher, cover, days: [], skipped: [] }
  for at, date in spell {
    invariant done.teacher == teacher and done.cover == cover
    invariant identical(kept.timetable, old kept.timetable)
      and has_the_same_settings(kept, old kept)
    invariant every other: Date {
      was = (old kept).day(other)
      if spell[..at].has(other) and not was.is_filed {
        is_kept_on(kept.timetable, was, teacher, cover, kept.day(other))
      } else {
        identical(kept.days.get(other), old kept.days.get(other))
      }
    }

    if kept.day(date).is_filed {
      done.skipped.push(date)
    } else {
      done.days.push(keep_on_for_a_day(edit kept, date, teacher, cover))
    }
  }

  done
}

fn keep_on_for_a_day(edit kept: Book, date: Date, teacher: StaffId, cover: StaffId) -> DayKept {
  proved require not kept.day(date).is_filed
  claim identical(kept.timetable, old kept.timetable) and has_the_same_settings(kept, old kept)
  claim every other: Date {
    other == date or identical(kept.days.get(other), old kept.days.get(other))
  }

  claim is_kept_on(kept.timetable, (old kept).day(date), teacher, cover, kept.day(date))

  sheet = kept.day(date)
  open = sheet.sessions_of(kept.timetable, teacher)
    .filter(session => not sheet.covers.has(session) and sheet.needs_cover(kept.timetable, session))

  var given = 0
  for at, session in open {
    invariant identical(kept.timetable, old kept.timetable)
      and has_the_same_settings(kept, old kept)
    invariant every other: Date {
      other == date or identical(kept.days.get(other), old kept.days.get(other))
    }

    invariant identical(kept.day(date), Day { ..sheet, covers: kept.day(date).covers })
    invariant every listed: Session {
      is_given = open[..at].has(listed) and is_unharmed(kept.timetable, sheet, cover, listed)
      kept.day(date).covers.get(listed) == if is_given { cover } else { sheet.covers.get(listed) }
    }

    if kept.apply(date, :assign(session, cover)) { given += 1 }
  }

  DayKept { date, given, left: open.size - given }
}
