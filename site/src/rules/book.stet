// The cover book is everything that's saved: the timetable, the terms and each day's sheet.
import json { Json }
import time { Date }
import ./changes { Change, cover_after, has_the_right_ticks, settle, work_after }
import ./day { Day, Session }
import ./facts { is_left_alone, is_sound, is_unharmed }
import ./school { School }

pub type Book {
  pub readonly timetable: School,
  pub readonly days: Map<Date, Day> = Map(),
  pub term_starts: Set<Date> = Set(),
  pub is_sample: Bool = false,
}
  claim every date, sheet in @days { sheet.date == date }
  // allow(slow-guard): the inner loops are over one school's staff, and one day's cover.
  claim every _, sheet in @days { sheet.is_filed or is_sound(sheet, @timetable) }

pub Book is Json

pub fn Book.new(take timetable: School) -> Book { Book { timetable } }

// A day on which nothing has been entered is blank.
pub fn Book.day(self, date: Date) -> Day {
  claim if @days.get(date) is some(saved) {
    identical(result, saved)
  } else {
    identical(result, Day { date })
  }

  @days.get(date) else Day { date }
}

pub spec fn has_the_same_settings(one: Book, other: Book) -> Bool {
  identical(one.term_starts, other.term_starts) and one.is_sample == other.is_sample
}

// Returns false, and changes nothing, if the day is filed or the rules don't allow the change.
pub fn Book.apply(edit self, date: Date, change: Change) -> ignorable Bool {
  spec before = (old self).day(date)
  spec is_ruled_out = change is :assign(session, id)
    and not (is_left_alone(old @timetable, before, session)
      and is_unharmed(old @timetable, before, id, session))
  claim result == not (before.is_filed or is_ruled_out)
  claim result or identical(self, old self)
  claim identical(@timetable, old @timetable) and has_the_same_settings(self, old self)
  claim @day(date).is_filed == before.is_filed
  claim every other: Date {
    other == date or identical(@days.get(other), old @days.get(other))
  }

  claim if result { has_the_right_ticks(before, change, @day(date)) }

  // Every change keeps all the cover that it has no reason to reopen, and the work that's set.
  claim if result {
    every session: Session {
      @day(date).covers.get(session) == cover_after(@timetable, before, change, @day(date), session)
        and @day(date).work_set.get(session) == work_after(before, change, session)
    }
  }

  claim if change is :mark_absent(id, _) and not old @day(date).is_filed {
    result and every _, holder in @day(date).covers { holder != id }
  }

  // A class that's away for some periods leaves the cover in every other period as it was.
  claim if change is :send_away(_, when) {
    every session: Session {
      when.includes(session.period)
        or @day(date).covers.get(session) == (old self).day(date).covers.get(session)
    }
  }

  var sheet = @day(date)
  if sheet.is_filed or not changes.apply(edit sheet, @timetable, change) { return false }
  @days[date] = sheet
  true
}

// Replaces the timetable. From today on, cover that it rules out is reopened.
pub fn Book.revise(edit self, timetable: School, today: Date) {
  // What was covered before today stays covered, and so stays in the tallies.
  claim every date, sheet in old @days {
    date >= today or identical(@day(date).covers, sheet.covers)
  }

  var days = Map<Date, Day>()
  for date, sheet in @days {
    invariant every done, kept in days {
      kept.date == done and (kept.is_filed or is_sound(kept, timetable))
    }

    invariant every done, was in @days {
      _rest.has(done)
        or done >= today
        or (days.get(done) is some(kept) and identical(kept.covers, was.covers))
    }

    days[date] = revised(sheet, @timetable, timetable, today)
  }

  self = Book { ..self, timetable, days }
}

fn revised(sheet: Day, before: School, after: School, today: Date) -> Day {
  claim result.date == sheet.date
  claim if sheet.is_filed or is_sound(sheet, before) { result.is_filed or is_sound(result, after) }
  claim sheet.date >= today or identical(result.covers, sheet.covers)

  if sheet.is_filed { return sheet }
  var settled = copy sheet
  settle(edit settled, after)
  if sheet.date >= today { return settled }

  still_matches = sheet.covers.all((session, _) => settled.covers.has(session))
    and sheet.missed(before) == sheet.missed(after)
  Day { ..sheet, is_filed: not still_matches }
}

pub fn Book.forget_days_before(edit self, first_kept: Date) {
  @days.retain((date, _) => date >= first_kept)
}

pub fn Book.days_unlike(self, other: Book) -> List<Date> {
  Set.of(@days.keys() + other.days.keys()).keys().filter(date => @day(date) != other.day(date))
}

pub fn Book.cover_count(self) -> Int { @days.map((_, sheet) => sheet.covers.size).sum() }
