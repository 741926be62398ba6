// What goes on the staff room notice, and on each covering teacher's slip.
import time { Date }
import ./book { Book }
import ./day { Day, Session, in_order }
import ./lines { Line, lines_for, lists_the_day, period_title }
import ./school { Period, School, StaffId }
import ./school_days { day_title }
import ./spells { out_until }
import ./ticks { Entry, classes_in, people_in }

pub const not_covered = "NOT COVERED"

pub data Notice { absent: Text, away: Text, lessons: List<Line> }

pub data Slip { key id: StaffId, sessions: List<Session> }

pub fn notice_for(kept: Book, date: Date) -> Notice {
  claim lists_the_day(result.lessons, kept.timetable, kept.day(date))

  Notice {
    absent: list_of_those_out(kept, date, people_in(kept.timetable)),
    away: list_of_those_out(kept, date, classes_in(kept.timetable)),
    lessons: lines_for(kept.timetable, kept.day(date)),
  }
}

fn list_of_those_out(kept: Book, date: Date, entries: [Entry]) -> Text {
  sheet = kept.day(date)
  names = entries.filter_map(
    entry => when_out(kept.timetable, sheet, entry, out_until(kept, entry, date))
  )
  if names.is_empty() { "None" } else { names.join(", ") }
}

// The name, followed by the periods if they aren't the whole day, and by any last day. It's none if
// they aren't out.
pub fn when_out(timetable: School, sheet: Day, entry: Entry, last_day: Date?) -> Text? {
  out = entry.periods_out(timetable, sheet)
  if out.is_empty() { return none }

  var details = List<Text>()
  if out.size < timetable.period_count { details.push(period_list(out)) }
  if last_day is some(last) { details.push("until {day_title(last)}") }
  name = entry.title(timetable)
  if details.is_empty() { name } else { "{name} ({details.join(", ")})" }
}

pub fn period_list(periods: [Period]) -> Text {
  numbers = periods.map(period => "{period}").join(", ")
  if periods.size == 1 { "period {numbers}" } else { "periods {numbers}" }
}

// For pasting into an email.
pub fn Notice.plain_text(self, timetable: School, title: Str) -> Text {
  var text = "{title}\nStaff absent: {@absent}\nClasses away: {@away}\n"
  for line in @lessons {
    lesson = line.session.lesson
    text.add("\n{period_title(timetable, line.session.period)}, {lesson.title()} in {lesson.room}")
    text.add(", for {line.absent}: {line.cover else not_covered}")
  }

  text
}

pub fn slips_for(timetable: School, sheet: Day) -> List<Slip> {
  // A slip has all of its owner's cover and nothing else, and everyone who covers gets one.
  claim every slip in result {
    every session: Session {
      slip.sessions.has(session) == (sheet.covers.get(session) == slip.id)
    }
  }

  claim every _, holder in sheet.covers {
    any slip in result { slip.id == holder }
  }

  // Nobody gets two slips or a blank one, and no slip has a lesson twice.
  claim result.all_distinct(slip => slip.id)
  claim every slip in result { sheet.covers.values().has(slip.id) }
  claim every slip in result { slip.sessions.all_distinct(session => session) }

  holders = Set.of(sheet.covers.values()).keys().sorted_by(id => timetable.name_of(id))
  holders.map(id => slip_for(sheet, id))
}

fn slip_for(sheet: Day, id: StaffId) -> Slip {
  claim result.sessions.all_distinct(session => session)

  Slip {
    id,
    sessions: in_order(sheet.covers.keys().filter(session => sheet.covers.get(session) == id)),
  }
}

// The staff room and the pigeonholes never disagree. A filed day has neither a notice nor slips.
pub proof fn the_notice_agrees_with_the_slips(kept: Book, date: Date) {
  spec timetable = kept.timetable
  spec sheet = kept.day(date)

  require not sheet.is_filed

  claim if notice_for(kept, date) returns notice and slips_for(timetable, sheet) returns slips {
    has_every_slips_lessons = every slip in slips {
      every session in slip.sessions {
        any line in notice.lessons {
          line.session == session and line.cover == timetable.name_of(slip.id)
        }
      }
    }

    has_every_slips_lessons and every line in notice.lessons {
      (line.cover is none) == every slip in slips { not slip.sessions.has(line.session) }
    }
  }

  prove if notice_for(kept, date) returns notice {
    every session, id in sheet.covers {
      any line in notice.lessons {
        line.session == session and line.cover == timetable.name_of(id)
      }
    }
  }
}
