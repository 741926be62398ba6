// A spell is a day on which someone is out, and the unbroken school days after it on which they're
// out in just the same periods. Nothing is stored for it: it's read from the days' ticks.
import time { Date }
import ./book { Book }
import ./school { Period }
import ./school_days { is_school_day, school_days_through }
import ./ticks { Entry }

spec fn is_out_alike(kept: Book, entry: Entry, one: Date, other: Date) -> Bool {
  opaque

  every period: Period {
    period > kept.timetable.period_count
      or entry.is_out(kept.day(one), period) == entry.is_out(kept.day(other), period)
  }
}

// Whether `date` is in the spell that runs from `first`.
pub spec fn is_in_spell(kept: Book, entry: Entry, first: Date, date: Date) -> Bool {
  opaque

  is_out = any period: Period {
    period <= kept.timetable.period_count and entry.is_out(kept.day(first), period)
  }

  is_out and first <= date and is_school_day(date, kept.holidays) and every between: Date {
    if first <= between <= date and is_school_day(between, kept.holidays) {
      is_out_alike(kept, entry, first, between)
    }
  }
}

// It's empty if they aren't out on the first day.
pub fn spell_from(kept: Book, entry: Entry, first: Date) -> List<Date> {
  claim every date: Date { result.has(date) == is_in_spell(kept, entry, first, date) }
  claim result.all_distinct(date => date)

  if entry.periods_out(kept.timetable, kept.day(first)).is_empty() { return [] }

  var last = first
  while last.plus_days(1) is some(next) {
    invariant first <= last
    invariant every between: Date {
      if first <= between <= last and is_school_day(between, kept.holidays) {
        is_out_alike(kept, entry, first, between)
      }
    }

    if is_school_day(next, kept.holidays) and not has_the_same_periods(kept, entry, first, next) {
      break
    }

    last = next
  }

  school_days_through(first, last, kept.holidays)
}

fn has_the_same_periods(kept: Book, entry: Entry, one: Date, other: Date) -> Bool {
  claim result == is_out_alike(kept, entry, one, other)

  (sheet, other_sheet) = (kept.day(one), kept.day(other))
  kept.timetable.periods()
    .all(period => entry.is_out(sheet, period) == entry.is_out(other_sheet, period))
}

// The last day of a spell that outlasts this day.
pub fn out_until(kept: Book, entry: Entry, date: Date) -> Date? {
  claim if result is some(last) { last > date and is_in_spell(kept, entry, date, last) }
  claim every day: Date {
    not is_in_spell(kept, entry, date, day) or day <= (result else date)
  }

  spell_from(kept, entry, date).filter(day => day > date).max()
}
