// The people and classes that can be ticked as out, and what entering one of them by name does.
import time { Date }
import ./away { When }
import ./book { Book }
import ./changes { Change }
import ./day { Day }
import ./facts { is_absent, is_away }
import ./school { Period, School, StaffId }

pub type Entry = person(StaffId) | class(Text)

pub fn people_in(timetable: School) -> List<Entry> {
  timetable.current_staff().map(id => Entry.person(id))
}

pub fn classes_in(timetable: School) -> List<Entry> {
  timetable.classes().map(name => Entry.class(name))
}

pub fn Entry.title(self, timetable: School) -> Text {
  match self {
    :person(id) => timetable.name_of(id)
    :class(name) => name
  }
}

pub fn Entry.is_out(self, sheet: Day, period: Period) -> Bool {
  claim if self is :person(id) { result == is_absent(sheet.absent, id, period) }
  claim if self is :class(name) { result == is_away(sheet.trips, name, period) }

  match self {
    :person(id) => sheet.absent.has(id, period)
    :class(name) => sheet.trips.has(name, period)
  }
}

pub fn Entry.periods_out(self, timetable: School, sheet: Day) -> List<Period> {
  timetable.periods().filter(period => @is_out(sheet, period))
}

pub fn Entry.marking(self, when: When, is_out: Bool) -> Change {
  match self {
    :person(id) => if is_out { :mark_absent(id, when) } else { :mark_present(id, when) }
    :class(name) => if is_out { :send_away(name, when) } else { :bring_back(name, when) }
  }
}

// It's none if they're already out then, since marking them again would reopen their cover.
pub fn change_on_entering(timetable: School, sheet: Day, entry: Entry, when: When) -> Change? {
  adds_a_period =
    timetable.periods().any(period => when.includes(period) and not entry.is_out(sheet, period))
  if adds_a_period { entry.marking(when, true) } else { none }
}

pub proof fn entering_ticks_all_that_it_names(
  kept: Book,
  date: Date,
  entry: Entry,
  when: When,
  after: Book,
) {
  require not kept.day(date).is_filed
  require match change_on_entering(kept.timetable, kept.day(date), entry, when) {
    some(change) => identical(kept.with_change(date, change), some(after))
    none => identical(kept, after)
  }

  spec before = kept.day(date)
  spec now = after.day(date)
  spec last = kept.timetable.period_count

  // A name alone leaves them out for the whole day, whatever was marked before.
  claim if when is :all_day {
    every period: Period { period > last or entry.is_out(now, period) }
  }

  // Just the periods that were entered are added. Nobody is unticked, and nobody else is ticked.
  claim every anyone: Entry {
    every period: Period {
      period > last
        or anyone.is_out(now, period)
          == (anyone.is_out(before, period) or (anyone == entry and when.includes(period)))
    }
  }

  // If they were all marked already, nothing changes, so a lesson that was given back stays given.
  claim identical(now, before) or any period: Period {
    period <= last and when.includes(period) and not entry.is_out(before, period)
  }
}

// Ticking or unticking sets just those periods, for just that person or class.
pub proof fn marking_reaches_just_its_own_periods(
  kept: Book,
  date: Date,
  entry: Entry,
  when: When,
  is_out: Bool,
  after: Book,
) {
  require not kept.day(date).is_filed
  require identical(kept.with_change(date, entry.marking(when, is_out)), some(after))

  claim every anyone: Entry {
    every period: Period {
      is_reached = anyone == entry and when.includes(period)
      anyone.is_out(after.day(date), period)
        == if is_reached { is_out } else { anyone.is_out(kept.day(date), period) }
    }
  }
}
