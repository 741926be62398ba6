// A day's cover in words, as it appears on the screen and on paper.
import time { TimeOfDay }
import ./day { Day, Session }
import ./facts { is_left_alone }
import ./school { Period, School }

pub data Line { key session: Session, absent: Text, cover: Text? }

spec fn names_its_cover(line: Line, timetable: School, sheet: Day) -> Bool {
  id = sheet.covers.get(line.session) else return line.cover is none
  person = timetable.staff.get(id) else return line.cover is not none
  line.cover == person.name
}

// Each lesson that needs cover is there just once, with whoever has it, and no other lesson is.
pub spec fn lists_the_day(listed: [Line], timetable: School, sheet: Day) -> Bool {
  has_every_lesson = every session: Session {
    if is_left_alone(timetable, sheet, session) {
      any line in listed { line.session == session }
    }
  }

  has_every_lesson and listed.all_distinct(line => line.session) and every line in listed {
    is_left_alone(timetable, sheet, line.session) and names_its_cover(line, timetable, sheet)
  }
}

pub fn line_for(timetable: School, sheet: Day, session: Session) -> Line {
  claim result.session == session and names_its_cover(result, timetable, sheet)

  Line {
    session,
    absent: sheet.teachers_of(timetable, session).map(id => timetable.name_of(id)).join(" and "),
    cover: sheet.covers.get(session).map(id => timetable.name_of(id)),
  }
}

pub fn lines_for(timetable: School, sheet: Day) -> List<Line> {
  claim lists_the_day(result, timetable, sheet)

  sheet.gaps(timetable).map(session => line_for(timetable, sheet, session))
}

pub fn period_title(timetable: School, period: Period) -> Text {
  bell = timetable.bells.get(period) else return "Period {period}"
  "Period {period} · {clock_time(bell)}"
}

fn clock_time(bell: TimeOfDay) -> Text { "{bell.hour}:{bell.minute.zero_pad(2)}" }
