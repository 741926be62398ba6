// The school days, from today on, when any person or class is out.
import fields
import time { Date }
import ./book { Book }
import ./day { Day, Session }
import ./facts { is_left_alone }
import ./printouts { when_out }
import ./school { Period, School }
import ./school_days { is_school_day }
import ./ticks { Entry, classes_in, people_in }

// A filed day is only a record of its cover, so it has no open lessons.
pub data ComingDay { date: Date, out: Text, covered: Int, open: Int, is_filed: Bool }
pub ComingDay is fields.Fields

spec fn has_anyone_out(timetable: School, sheet: Day, entries: [Entry]) -> Bool {
  any entry in entries {
    any period: Period {
      period <= timetable.period_count and entry.is_out(sheet, period)
    }
  }
}

spec fn is_listed(kept: Book, today: Date, entries: [Entry], date: Date) -> Bool {
  opaque

  date >= today
    and is_school_day(date, kept.holidays)
    and has_anyone_out(kept.timetable, kept.day(date), entries)
}

spec fn tells_its_cover(row: ComingDay, timetable: School, sheet: Day) -> Bool {
  opaque

  has_open_lesson = any session: Session {
    is_left_alone(timetable, sheet, session) and not sheet.covers.has(session)
  }

  row.covered == sheet.covers.size and (row.open > 0) == (has_open_lesson and not sheet.is_filed)
}

pub fn coming_days(kept: Book, today: Date) -> List<ComingDay> {
  days_out(kept, today, people_in(kept.timetable) + classes_in(kept.timetable))
}

fn days_out(kept: Book, today: Date, entries: [Entry]) -> List<ComingDay> {
  claim every date: Date {
    (any row in result { row.date == date }) == is_listed(kept, today, entries, date)
  }

  claim every at in 1..result.size { result[at - 1].date < result[at].date }
  claim every row in result { tells_its_cover(row, kept.timetable, kept.day(row.date)) }

  dates_out(kept, today, entries).map(date => row_for(kept.timetable, kept.day(date), entries))
}

fn dates_out(kept: Book, today: Date, entries: [Entry]) -> List<Date> {
  claim every date: Date { result.has(date) == is_listed(kept, today, entries, date) }
  claim every at in 1..result.size { result[at - 1] < result[at] }

  prove every date: Date {
    kept.days.has(date) or not has_anyone_out(kept.timetable, kept.day(date), entries)
  }

  kept.days.keys()
    .filter(
      date => date >= today
        and is_school_day(date, kept.holidays)
        and is_anyone_out(kept.timetable, kept.day(date), entries)
    )
    .sorted()
}

fn is_anyone_out(timetable: School, sheet: Day, entries: [Entry]) -> Bool {
  claim result == has_anyone_out(timetable, sheet, entries)

  entries.any(entry => not entry.periods_out(timetable, sheet).is_empty())
}

fn row_for(timetable: School, sheet: Day, entries: [Entry]) -> ComingDay {
  claim result.date == sheet.date and tells_its_cover(result, timetable, sheet)

  ComingDay {
    date: sheet.date,
    out: entries.filter_map(entry => when_out(timetable, sheet, entry, none)).join(", "),
    covered: sheet.covers.size,
    open: if sheet.is_filed { 0 } else { sheet.open_gaps(timetable).size },
    is_filed: sheet.is_filed,
  }
}
