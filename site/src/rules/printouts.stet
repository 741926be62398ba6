// What goes on the staff room notice, and on each covering teacher's slip.
import ./day { Day, Session, in_order }
import ./lines { Line, lines_for, period_title }
import ./school { Period, School, StaffId }

pub const not_covered = "NOT COVERED"

pub data Notice { absent: Text, away: Text, lessons: List<Line> }

pub data Slip { key id: StaffId, sessions: List<Session> }

pub fn notice_for(timetable: School, sheet: Day) -> Notice {
  absent = timetable.current_staff().filter_map(
    id => when_out(timetable, timetable.name_of(id), period => sheet.absent.has(id, period))
  )
  away = timetable.classes()
    .filter_map(class => when_out(timetable, class, period => sheet.trips.has(class, period)))
  Notice {
    absent: list_or_none(absent),
    away: list_or_none(away),
    lessons: lines_for(timetable, sheet),
  }
}

fn list_or_none(names: [Text]) -> Text {
  if names.is_empty() { "None" } else { names.join(", ") }
}

// The name, followed by the periods if they aren't the whole day. It's none if they aren't out.
fn when_out(timetable: School, name: Str, is_out: fn(Period) -> Bool) -> Text? {
  out = timetable.periods().filter(is_out)
  if out.is_empty() { return none }
  if out.size == timetable.period_count { return "{name}" }
  "{name} ({period_list(out)})"
}

fn period_list(periods: [Period]) -> Text {
  numbers = periods.map(period => "{period}").join(", ")
  if periods.size == 1 { "period {numbers}" } else { "periods {numbers}" }
}

// For pasting into an email.
pub fn Notice.plain_text(self, timetable: School, title: Str) -> Text {
  var text = "{title}\nStaff absent: {@absent}\nClasses away: {@away}\n"
  for line in @lessons {
    lesson = line.session.lesson
    text.add("\n{period_title(timetable, line.session.period)}, {lesson.title()} in {lesson.room}")
    text.add(", for {line.absent}: {line.cover else not_covered}")
  }

  text
}

pub fn slips_for(timetable: School, sheet: Day) -> List<Slip> {
  // A slip has all of its owner's cover and nothing else, and everyone who covers gets one.
  claim every slip in result {
    every session: Session {
      slip.sessions.has(session) == (sheet.covers.get(session) == slip.id)
    }
  }

  claim every _, holder in sheet.covers {
    any slip in result { slip.id == holder }
  }

  holders = Set.of(sheet.covers.values()).keys().sorted_by(id => timetable.name_of(id))
  holders.map(id => slip_for(sheet, id))
}

fn slip_for(sheet: Day, id: StaffId) -> Slip {
  Slip {
    id,
    sessions: in_order(sheet.covers.keys().filter(session => sheet.covers.get(session) == id)),
  }
}

// A sentence for each person whose slip has lessons that no longer need any cover.
pub fn stood_down(timetable: School, before: Day, after: Day) -> List<Text> {
  slips_for(timetable, before).filter_map(slip => {
    needless = slip.sessions.filter(session => not after.needs_cover(timetable, session))
    if needless.is_empty() { return none }
    periods = period_list(needless.map(session => session.period))
    "{timetable.name_of(slip.id)} is no longer needed in {periods}."
  })
}
