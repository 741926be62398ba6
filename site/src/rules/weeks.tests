// Plays a random week at a random school against the plain model, while the timetable is edited,
// terms begin, and holidays come and go.
import json
import random { Rng }
import time { Date }
import ./away { When }
import ./book { Answer, Book }
import ./changes { Change }
import ./model { Both }
import ./plain_model { Model }
import ./random_school { any_period, change_rooms, classes, edit_at_random, one_of, random_school }
import ./school { School }
import ./school_days { school_days_through }
import ./tallies { term_of }
import ./ticks { Entry }

// Thursday, Friday, Monday and Thursday, so they cross a year and a weekend, and two share lessons.
const days = [
  Date { year: 2026, month: 12, day: 31 },
  Date { year: 2027, month: 1, day: 1 },
  Date { year: 2027, month: 1, day: 4 },
  Date { year: 2027, month: 1, day: 7 },
]

const steps_a_day = 25

// A spell also takes in the days between those, and may go on for one more.
const spell_days = school_days_through(days[0], Date { year: 2027, month: 1, day: 8 }, Set())

fn any_when(edit rng: Rng, model: Model) -> When {
  (one, other) = (any_period(edit rng, model.timetable), any_period(edit rng, model.timetable))
  one_of(edit rng, [
    When.all_day,
    :during(one),
    :between(min(one, other), max(one, other)),
    :among([one, other]),
  ])
}

// Most changes are aimed where they'll do something, and the rest anywhere.
fn any_change(edit rng: Rng, model: Model, date: Date) -> Change? {
  (staff, when) = (model.timetable.staff.keys(), any_when(edit rng, model))
  is_aimed = rng.chance(0.8)
  match rng.below(14) {
    0..=3 => return :mark_absent(one_of(edit rng, staff), when)
    4 => {
      absent = model.absent.keys().filter(tick => tick.0 == date).map(tick => tick.1)
      return :mark_present(try rng.choice(if is_aimed { absent } else { staff }), when)
    }
    5 => return :send_away(one_of(edit rng, classes), when)
    6 => {
      away = model.away.keys().filter(tick => tick.0 == date).map(tick => tick.1)
      return :bring_back(try rng.choice(if is_aimed { away } else { classes }), when)
    }
    else => {}
  }

  session =
    try rng.choice(model.sessions(date).filter(it => not is_aimed or model.is_gap(date, it)))
  able = staff.filter(id => not is_aimed or model.may_take(date, id, session))
  match rng.below(5) {
    0 => :reopen(session)
    1 => :set_work(session, "Page {rng.below(100)}")
    else => :assign(session, try rng.choice(able))
  }
}

// The edit is tried with no answer, as the page does. If it's held, it gets any answer, or none.
fn revise(edit rng: Rng, edit both: Both, timetable: School, today: Date) {
  (before, at_stake) = (copy both.kept, both.model.cover_at_stake(timetable, today))
  expect book.cover_at_stake(both.kept.day(today), timetable) == at_stake
  expect both.kept.revise(timetable, today, none) == (at_stake == 0)

  var first_open = today
  if at_stake > 0 {
    answer = one_of(edit rng, [some(Answer.reopen), :reopen, :today_is_over, none]) else return
    expect both.kept.revise(timetable, today, answer)
    if answer == :today_is_over {
      first_open = today.plus_days(1) else panic("it's within the calendar")
    }
  }

  expect both.kept.work_lost_since(before, today) == both.model.revise(timetable, first_open)
}

// Most are for someone who is out on the open day.
fn any_entry(edit rng: Rng, model: Model, date: Date) -> Entry {
  out = model.absent.keys().filter(tick => tick.0 == date).map(tick => Entry.person(tick.1))
    + model.away.keys().filter(tick => tick.0 == date).map(tick => Entry.class(tick.1))
  anyone = model.timetable.staff.keys().map(id => Entry.person(id))
    + classes.map(name => Entry.class(name))
  one_of(edit rng, if out.is_empty() or rng.chance(0.3) { anyone } else { out })
}

fn take_any_step_over_days(edit rng: Rng, edit both: Both, open_day: Date) {
  entry = any_entry(edit rng, both.model, open_day)
  later = one_of(edit rng, spell_days.filter(date => date >= open_day))
  match rng.below(5) {
    0 => both.enter_span(entry, :back(both.open(one_of(edit rng, [open_day, later]))))
    1 | 2 => if not both.model.filed.has(open_day) {
      if rng.choice(both.model.covers_on(open_day)) is some((lesson, _)) {
        both.keep_on(open_day, lesson)
      }
    }
    else => both.enter_span(entry, :until(any_when(edit rng, both.model), open_day, later))
  }
}

// None takes in the last of `spell_days`, so the open day is always among those.
fn change_the_holidays(edit rng: Rng, edit both: Both) {
  if rng.chance(0.6) and rng.choice(both.model.holidays.keys()) is some((first, last)) {
    return both.remove_holiday(first, last)
  }

  dates = days[0].through(days[3])
  at = rng.below(dates.size)
  both.add_holiday(dates[at], one_of(edit rng, dates[at..min(at + 4, dates.size)]))
}

fn take_any_step(edit rng: Rng, edit both: Both, today: Date, open_day: Date) {
  match rng.below(40) {
    0..=4 => both.fill(open_day)
    5..=9 => {
      var timetable = copy both.kept.timetable
      edit_at_random(edit rng, edit timetable, open_day.weekday())
      revise(edit rng, edit both, timetable, today)
    }
    13 | 14 => {
      var timetable = copy both.kept.timetable
      change_rooms(edit rng, edit timetable, open_day.weekday())
      revise(edit rng, edit both, timetable, today)
    }
    10 | 11 => {
      edit starts = both.kept.term_starts
      if starts.has(open_day) { starts.swap_remove(open_day) } else { starts.add(open_day) }
      both.model.term_starts = copy starts
    }
    12 => {
      if term_of(today, both.kept.term_starts).start is some(start) {
        both.kept.forget_days_before(start)
      }

      both.model.erase_earlier_terms(today)
    }
    else => if any_change(edit rng, both.model, open_day) is some(change) {
      both.apply(open_day, change)
    }
  }
}

test "a week at any school agrees with the model, and is read back each night" (seed: Int) {
  set_time_limit(2m)
  var rng = random.new(seed)
  var both = Both(random_school(edit rng))
  has_holidays = rng.chance(0.5)
  for today in days {
    for _ in 0..steps_a_day {
      if has_holidays and rng.chance(0.1) { change_the_holidays(edit rng, edit both) }
      open_day = both.open(if rng.chance(0.6) { today } else { one_of(edit rng, days) })
      take_any_step(edit rng, edit both, today, open_day)
      if rng.chance(0.4) { take_any_step_over_days(edit rng, edit both, open_day) }
      both.expect_agreement(open_day)
    }

    both.kept = json.decode<Book>(json.encode(both.kept))
    for date in spell_days { both.expect_agreement(date) }
    both.expect_same_days_ahead(today, spell_days)
  }
}
