// The cover book is everything that's saved: the timetable, the terms, the holidays and each day's
// sheet.
import json { Json }
import time { Date }
import ./changes { Change, cover_after, has_the_right_ticks, if_it_fits, settle, work_after }
import ./day { Day, Session }
import ./facts { is_free, is_left_alone, is_sound, is_unharmed, keeps_the_work }
import ./holidays { Holiday }
import ./school { School }
import ./work { lost_work_count, moves_only_with_its_lesson, work_after_edit }

pub type Book {
  pub readonly timetable: School,
  pub readonly days: Map<Date, Day> = Map(),
  pub term_starts: Set<Date> = Set(),
  pub holidays: Set<Holiday> = Set(),
  pub readonly is_sample: Bool = false,
}
  claim every date, sheet in @days { sheet.date == date }
  // allow(slow-guard): the inner loops are over one school's staff, and one day's cover.
  claim every _, sheet in @days { sheet.is_filed or is_sound(sheet, @timetable) }

pub Book is Json

// A book is the sample, or isn't, for good. So made-up people and cover can't turn into real ones.
pub fn Book.new(take timetable: School, is_sample: Bool = false) -> Book {
  Book { timetable, is_sample }
}

// A day on which nothing has been entered is blank.
pub fn Book.day(self, date: Date) -> Day {
  claim if @days.get(date) is some(saved) {
    identical(result, saved)
  } else {
    identical(result, Day { date })
  }

  @days.get(date) else Day { date }
}

pub spec fn has_the_same_settings(one: Book, other: Book) -> Bool {
  identical(one.term_starts, other.term_starts)
    and identical(one.holidays, other.holidays)
    and one.is_sample == other.is_sample
}

// Returns false, and changes nothing, if the day is filed or the rules don't allow the change.
pub fn Book.apply(edit self, date: Date, change: Change) -> ignorable Bool {
  spec before = (old self).day(date)
  spec is_ruled_out = change is :assign(session, id)
    and not (is_left_alone(old @timetable, before, session)
      and is_unharmed(old @timetable, before, id, session))
  claim result == not (before.is_filed or is_ruled_out)
  claim result or identical(self, old self)
  claim identical(@timetable, old @timetable) and has_the_same_settings(self, old self)
  claim @day(date).is_filed == before.is_filed
  claim every other: Date {
    other == date or identical(@days.get(other), old @days.get(other))
  }

  claim if result { has_the_right_ticks(before, change, @day(date)) }

  // Every change keeps all the cover that it has no reason to reopen, and the work that's set.
  claim if result {
    every session: Session {
      @day(date).covers.get(session) == cover_after(@timetable, before, change, @day(date), session)
        and @day(date).work_set.get(session) == work_after(before, change, session)
    }
  }

  // SPEC.md: if a covering teacher is marked absent, all of their cover reopens. It follows from
  // `cover_after`, and stays so that a slip in that can't lose the rule.
  claim if change is :mark_absent(id, _) and not old @day(date).is_filed {
    result and every _, holder in @day(date).covers { holder != id }
  }

  var sheet = @day(date)
  if sheet.is_filed or not changes.apply(edit sheet, @timetable, change) { return false }
  @days[date] = sheet
  true
}

// A claim can't make a call that edits a book, so it calls this in place of `apply`. It's none if
// the change is refused. It isn't a spec function, since one of those can't assume that `apply`
// returns.
pub fn Book.with_change(self, date: Date, change: Change) -> Book? {
  var after = copy self
  if after.apply(date, change) { after } else { none }
}

// What the secretary can say when a new timetable would take off some of today's cover.
pub type Answer = reopen | today_is_over

// Replaces the timetable. Cover that it rules out is reopened, or filed if its day is over. Returns
// false, and changes nothing, if some of that cover is today's and there's no answer yet.
pub fn Book.revise(edit self, timetable: School, today: Date, answer: Answer?) -> ignorable Bool {
  // Today's cover may have been given already, so it stays unless she says to reopen it.
  claim answer == :reopen or @day(today).covers == (old self).day(today).covers

  claim result == (answer is not none or not would_lose_cover((old self).day(today), timetable))
  claim result or identical(self, old self)
  claim if answer == :today_is_over and would_lose_cover((old self).day(today), timetable) {
    @day(today).is_filed
  }

  claim has_the_same_settings(self, old self)
  claim every date, _ in @days { (old @days).has(date) }
  claim if result {
    identical(@timetable, timetable) and every date, sheet in old @days {
      is_revised_rightly(
        sheet,
        old @timetable,
        timetable,
        is_day_over(date, today, answer),
        @day(date),
      )
    }
  }

  // The last two follow from `is_revised_rightly`, and stay so that a slip in that can't lose them.
  // Changing only a room never loses the work that's set, on any day that's still to come.
  claim if result {
    every date, sheet in old @days {
      is_day_over(date, today, answer)
        or sheet.is_filed
        or keeps_the_work(sheet, old @timetable, timetable, @day(date).work_set)
    }
  }

  // What was covered before today stays covered, and so stays in the tallies.
  claim every date, sheet in old @days {
    date >= today or identical(@day(date).covers, sheet.covers)
  }

  if answer is none and cover_at_stake(@day(today), timetable) > 0 { return false }

  var days = Map<Date, Day>()
  for date, sheet in @days {
    invariant every done, kept in days {
      kept.date == done and (kept.is_filed or is_sound(kept, timetable))
    }

    invariant every done, was in @days {
      _rest.has(done)
        or not is_past(done, today, answer)
        or (days.get(done) is some(kept) and identical(kept.covers, was.covers))
    }

    invariant every done, _ in days { @days.has(done) }
    invariant every done, was in @days {
      _rest.has(done)
        or (days.get(done) is some(kept)
          and is_revised_rightly(was, @timetable, timetable, is_past(done, today, answer), kept))
    }

    days[date] = revised(sheet, @timetable, timetable, is_past(date, today, answer))
  }

  self = Book { ..self, timetable, days }
  true
}

// The claims judge `is_past` by this, so the two are kept apart.
spec fn is_day_over(date: Date, today: Date, answer: Answer?) -> Bool {
  date < today or (date == today and answer == :today_is_over)
}

fn is_past(date: Date, today: Date, answer: Answer?) -> Bool {
  if answer == :today_is_over { date <= today } else { date < today }
}

spec fn would_lose_cover(sheet: Day, timetable: School) -> Bool {
  not sheet.is_filed
    and any session, id in sheet.covers { if_it_fits(timetable, sheet, session, id) is none }
}

// The number of a day's lessons whose cover this timetable would take off.
pub fn cover_at_stake(sheet: Day, timetable: School) -> Int {
  claim (result > 0) == would_lose_cover(sheet, timetable)

  if sheet.is_filed { return 0 }
  sheet.covers.count((session, id) => not sheet.cover_fits(timetable, session, id))
}

// All that a new timetable may do to one day's sheet.
spec fn is_revised_rightly(
  was: Day,
  before: School,
  after: School,
  is_over: Bool,
  now: Day,
) -> Bool {
  opaque

  if was.is_filed { return identical(now, was) }

  // A past day is filed just when it no longer fits, and nothing else about it changes.
  if is_over {
    return identical(now, Day { ..was, is_filed: not still_fits(was, before, after) })
  }

  // On any other day, all cover stays that is still needed, and whose person is still free.
  keeps_the_cover = every session: Session {
    now.covers.get(session) == if_it_fits(after, was, session, was.covers.get(session))
  }

  keeps_the_cover
    and identical(now, Day { ..was, covers: now.covers, work_set: now.work_set })
    and keeps_the_work(was, before, after, now.work_set)
    and moves_only_with_its_lesson(was, before, after, now.work_set)
}

// The same lessons need cover, and everyone who gave it is still free.
spec fn still_fits(sheet: Day, before: School, after: School) -> Bool {
  opaque

  has_the_same_lessons = every session: Session {
    is_left_alone(before, sheet, session) == is_left_alone(after, sheet, session)
  }

  has_the_same_lessons
    and every session, id in sheet.covers { is_free(after, sheet, id, session.period) }
}

fn revised(sheet: Day, before: School, after: School, is_over: Bool) -> Day {
  claim result.date == sheet.date
  claim if sheet.is_filed or is_sound(sheet, before) { result.is_filed or is_sound(result, after) }
  claim not is_over or identical(result.covers, sheet.covers)
  claim if sheet.is_filed or is_sound(sheet, before) {
    is_revised_rightly(sheet, before, after, is_over, result)
  }

  if sheet.is_filed { return sheet }
  if is_over {
    return Day { ..sheet, is_filed: not matches_both(sheet, before, after) }
  }

  var settled = copy sheet
  settle(edit settled, after)
  Day { ..settled, work_set: work_after_edit(sheet, before, after) }
}

// Every edit runs this on every past day, and `needs_cover` is slow. So it isn't asked whether a
// lesson that has cover needed it before.
fn matches_both(sheet: Day, before: School, after: School) -> Bool {
  claim if is_sound(sheet, before) { result == still_fits(sheet, before, after) }

  is_cover_right = sheet.covers.all((session, id) => sheet.cover_fits(after, session, id))
  is_cover_right
    and open_lessons_remain(sheet, before, after)
    and open_lessons_remain(sheet, after, before)
}

fn open_lessons_remain(sheet: Day, from: School, to: School) -> Bool {
  claim result == every session: Session {
    if is_left_alone(from, sheet, session) and not sheet.covers.has(session) {
      is_left_alone(to, sheet, session)
    }
  }

  sheet.missed(from)
    .keys()
    .all(
      session => sheet.covers.has(session)
        or not sheet.needs_cover(from, session)
        or sheet.needs_cover(to, session)
    )
}

pub fn Book.forget_days_before(edit self, first_kept: Date) {
  claim identical(@timetable, old @timetable) and has_the_same_settings(self, old self)
  claim every date: Date {
    if date < first_kept {
      not @days.has(date)
    } else {
      identical(@days.get(date), old @days.get(date))
    }
  }

  @days.retain((date, _) => date >= first_kept)
}

pub fn Book.days_unlike(self, other: Book) -> List<Date> {
  Set.of(@days.keys() + other.days.keys()).keys().filter(date => @day(date) != other.day(date))
}

pub fn Book.cover_count(self) -> Int { @days.map((_, sheet) => sheet.covers.size).sum() }

// The number of lessons that removing this holiday would bring back to the tallies.
pub fn Book.cover_set_aside(self, holiday: Holiday) -> Int {
  @days.values()
    .sum(sheet => if holiday.has_alone(sheet.date, @holidays) { sheet.covers.size } else { 0 })
}

// The number of lessons, from today on, that lost their work in the edit that led from `before`.
pub fn Book.work_lost_since(self, before: Book, today: Date) -> Int {
  before.days
    .filter((date, _) => date >= today and not @day(date).is_filed)
    .map((date, was) => lost_work_count(was, @day(date), before.timetable, @timetable))
    .sum()
}
