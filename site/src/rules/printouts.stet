// What goes on the staff room notice, and on each covering teacher's slip.
import ./day { Day, Session, in_order }
import ./facts { is_sound }
import ./lines { Line, lines_for, lists_the_day, period_title }
import ./school { Period, School, StaffId }

pub const not_covered = "NOT COVERED"

pub data Notice { absent: Text, away: Text, lessons: List<Line> }

pub data Slip { key id: StaffId, sessions: List<Session> }

pub fn notice_for(timetable: School, sheet: Day) -> Notice {
  claim lists_the_day(result.lessons, timetable, sheet)

  absent = timetable.current_staff().filter_map(
    id => when_out(timetable, timetable.name_of(id), period => sheet.absent.has(id, period))
  )
  away = timetable.classes()
    .filter_map(class => when_out(timetable, class, period => sheet.trips.has(class, period)))
  Notice {
    absent: list_or_none(absent),
    away: list_or_none(away),
    lessons: lines_for(timetable, sheet),
  }
}

fn list_or_none(names: [Text]) -> Text {
  if names.is_empty() { "None" } else { names.join(", ") }
}

// The name, followed by the periods if they aren't the whole day. It's none if they aren't out.
fn when_out(timetable: School, name: Str, is_out: fn(Period) -> Bool) -> Text? {
  out = timetable.periods().filter(is_out)
  if out.is_empty() { return none }
  if out.size == timetable.period_count { return "{name}" }
  "{name} ({period_list(out)})"
}

fn period_list(periods: [Period]) -> Text {
  numbers = periods.map(period => "{period}").join(", ")
  if periods.size == 1 { "period {numbers}" } else { "periods {numbers}" }
}

// For pasting into an email.
pub fn Notice.plain_text(self, timetable: School, title: Str) -> Text {
  var text = "{title}\nStaff absent: {@absent}\nClasses away: {@away}\n"
  for line in @lessons {
    lesson = line.session.lesson
    text.add("\n{period_title(timetable, line.session.period)}, {lesson.title()} in {lesson.room}")
    text.add(", for {line.absent}: {line.cover else not_covered}")
  }

  text
}

pub fn slips_for(timetable: School, sheet: Day) -> List<Slip> {
  // A slip has all of its owner's cover and nothing else, and everyone who covers gets one.
  claim every slip in result {
    every session: Session {
      slip.sessions.has(session) == (sheet.covers.get(session) == slip.id)
    }
  }

  claim every _, holder in sheet.covers {
    any slip in result { slip.id == holder }
  }

  // Nobody gets two slips or a blank one, and no slip has a lesson twice.
  claim result.all_distinct(slip => slip.id)
  claim every slip in result { sheet.covers.values().has(slip.id) }
  claim every slip in result { slip.sessions.all_distinct(session => session) }

  holders = Set.of(sheet.covers.values()).keys().sorted_by(id => timetable.name_of(id))
  holders.map(id => slip_for(sheet, id))
}

fn slip_for(sheet: Day, id: StaffId) -> Slip {
  claim result.sessions.all_distinct(session => session)

  Slip {
    id,
    sessions: in_order(sheet.covers.keys().filter(session => sheet.covers.get(session) == id)),
  }
}

// The staff room and the pigeonholes never disagree. Every day in the book is sound but a filed
// one, which has neither a notice nor slips.
pub proof fn the_notice_agrees_with_the_slips(timetable: School, sheet: Day) {
  require is_sound(sheet, timetable)

  claim if notice_for(timetable, sheet) returns notice
      and slips_for(timetable, sheet) returns slips {
    has_every_slips_lessons = every slip in slips {
      every session in slip.sessions {
        any line in notice.lessons {
          line.session == session and line.cover == timetable.name_of(slip.id)
        }
      }
    }

    has_every_slips_lessons and every line in notice.lessons {
      (line.cover is none) == every slip in slips { not slip.sessions.has(line.session) }
    }
  }

  prove if notice_for(timetable, sheet) returns notice {
    every session, id in sheet.covers {
      any line in notice.lessons {
        line.session == session and line.cover == timetable.name_of(id)
      }
    }
  }
}

// A sentence for each person whose slip has lessons that no longer need any cover.
pub fn stood_down(timetable: School, before: Day, after: Day) -> List<Text> {
  slips_for(timetable, before).filter_map(slip => {
    needless = slip.sessions.filter(session => not after.needs_cover(timetable, session))
    if needless.is_empty() { return none }
    periods = period_list(needless.map(session => session.period))
    "{timetable.name_of(slip.id)} is no longer needed in {periods}."
  })
}
