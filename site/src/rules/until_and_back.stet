// Until and Back make the same tick or untick on several days.
import time { Date }
import ./away { When }
import ./book { Book, has_the_same_settings }
import ./changes { Change, cover_after, has_the_right_ticks, work_after }
import ./day { Day, Session }
import ./holidays { Holiday }
import ./school { Period, School }
import ./school_days {
  first_school_day_from, is_school_day, previous_school_day, school_days_through,
}
import ./spells { is_in_spell, spell_from }
import ./ticks { Entry, change_on_entering }

pub type Span = until(When, first: Date, last: Date) | back(first: Date)

// For both of these, a day at the weekend or in a holiday leaves the school day before as the last
// day out.
pub fn out_through(when: When, first: Date, day: Date, holidays: Set<Holiday>) -> Span {
  // It takes in every school day through the one that was given, and none after.
  claim result is :until(periods, start, last)
    and periods == when
    and start == first
    and every date: Date {
      if is_school_day(date, holidays) { (date <= last) == (date <= day) }
    }

  :until(
    when,
    first,
    if is_school_day(day, holidays) { day } else { previous_school_day(day, holidays) },
  )
}

pub fn back_on(day: Date, holidays: Set<Holiday>) -> Span {
  :back(first_school_day_from(day, holidays))
}

// The days that a span would change, and the filed days that it would skip. The suggestion shows
// this, and `enter_span` carries it out.
pub data Reach { changed: List<Date>, skipped: List<Date> }

// Until reaches each school day on which it adds a period, and Back each day of the spell.
spec fn reaches(kept: Book, entry: Entry, span: Span, date: Date) -> Bool {
  opaque

  if kept.day(date).is_filed { return false }
  match span {
    :until(when, first, last) => first <= date <= last
      and is_school_day(date, kept.holidays)
      and any period: Period {
        period <= kept.timetable.period_count
          and when.includes(period)
          and not entry.is_out(kept.day(date), period)
      }
    :back(first) => is_in_spell(kept, entry, first, date)
  }
}

// This is all that `Book.apply` promises of a tick or an untick that's made by hand, and it settles
// every part of the day.
spec fn is_as_by_hand(timetable: School, was: Day, change: Change, now: Day) -> Bool {
  opaque

  now.date == was.date
    and now.is_filed == was.is_filed
    and has_the_right_ticks(was, change, now)
    and every session: Session {
      now.covers.get(session) == cover_after(timetable, was, change, now, session)
        and now.work_set.get(session) == work_after(was, change, session)
    }
}

pub fn reach_of(kept: Book, entry: Entry, span: Span) -> Reach {
  claim every date: Date { result.changed.has(date) == reaches(kept, entry, span, date) }
  claim result.changed.all_distinct(date => date)

  days = match span {
    :until(_, first, last) => school_days_through(first, last, kept.holidays)
    :back(first) => spell_from(kept, entry, first)
  }

  Reach {
    changed: days.filter(date => would_change(kept.timetable, kept.day(date), entry, span)),
    skipped: days.filter(date => kept.day(date).is_filed),
  }
}

fn would_change(timetable: School, sheet: Day, entry: Entry, span: Span) -> Bool {
  is_marked =
    span is :until(when, _, _) and change_on_entering(timetable, sheet, entry, when) is none
  not (sheet.is_filed or is_marked)
}

pub fn enter_span(edit kept: Book, entry: Entry, span: Span) -> ignorable Reach {
  spec by_hand = if span is :until(when, _, _) {
    entry.marking(when, true)
  } else {
    entry.marking(:all_day, false)
  }

  claim identical(kept.timetable, old kept.timetable) and has_the_same_settings(kept, old kept)
  claim every date: Date {
    if reaches(old kept, entry, span, date) {
      is_as_by_hand(kept.timetable, (old kept).day(date), by_hand, kept.day(date))
    } else {
      identical(kept.days.get(date), old kept.days.get(date))
    }
  }

  // No morning of an absence is missed, and coming back never rewrites the days before.
  claim if span is :until(when, first, last) {
    every date: Date {
      if first <= date <= last
          and is_school_day(date, kept.holidays)
          and not kept.day(date).is_filed {
        every period: Period {
          period > kept.timetable.period_count
            or not when.includes(period)
            or entry.is_out(kept.day(date), period)
        }
      }
    }
  }

  // Nobody is marked out, or back, on a day when the school is shut.
  claim every holiday in kept.holidays {
    every date: Date {
      if holiday.first <= date <= holiday.last {
        identical(kept.days.get(date), old kept.days.get(date))
      }
    }
  }

  claim if span is :back(first) {
    every date: Date {
      date >= first or identical(kept.days.get(date), old kept.days.get(date))
    }
  }

  change = match span {
    :until(when, _, _) => entry.marking(when, true)
    :back(_) => entry.marking(:all_day, false)
  }

  reach = reach_of(kept, entry, span)
  for at, date in reach.changed {
    invariant identical(kept.timetable, old kept.timetable)
      and has_the_same_settings(kept, old kept)
    invariant every other: Date {
      if reach.changed[..at].has(other) {
        is_as_by_hand(kept.timetable, (old kept).day(other), change, kept.day(other))
      } else {
        identical(kept.days.get(other), old kept.days.get(other))
      }
    }

    kept.apply(date, change)
  }

  reach
}
