// A day's cover in words, as it appears on the screen and on paper.
import time { TimeOfDay }
import ./day { Day, Session }
import ./school { Period, School }

pub data Line { key session: Session, absent: Text, cover: Text? }

pub fn line_for(timetable: School, sheet: Day, session: Session) -> Line {
  Line {
    session,
    absent: sheet.teachers_of(timetable, session).map(id => timetable.name_of(id)).join(" and "),
    cover: sheet.covers.get(session).map(id => timetable.name_of(id)),
  }
}

pub fn lines_for(timetable: School, sheet: Day) -> List<Line> {
  sheet.gaps(timetable).map(session => line_for(timetable, sheet, session))
}

pub fn period_title(timetable: School, period: Period) -> Text {
  bell = timetable.bells.get(period) else return "Period {period}"
  "Period {period} · {clock_time(bell)}"
}

fn clock_time(bell: TimeOfDay) -> Text { "{bell.hour}:{bell.minute.zero_pad(2)}" }
