// What the secretary is told about a change, before it's made and after.
import time { Date }
import ./book { Book }
import ./day { Day }
import ./holidays { Holiday }
import ./keep_on { KeptOn }
import ./printouts { period_list, slips_for }
import ./school { StaffId }
import ./school_days { day_title, next_school_day, school_days_through }
import ./ticks { Entry }
import ./until_and_back { Reach, Span, reach_of }

const longest_run_in_full = 3

// Names days that are in order. A long run of them is named by its ends.
pub fn day_list(dates: [Date], holidays: Set<Holiday>) -> Text {
  var runs = List<List<Date>>()
  for at, date in dates {
    if at == 0 or next_school_day(dates[at - 1], holidays) != date { runs.push([]) }
    runs[runs.size - 1].push(date)
  }

  parts = runs.flat_map(run => if run.size > longest_run_in_full {
    ["{day_title(run[0])} to {day_title(run[run.size - 1])}"]
  } else {
    run.map(date => day_title(date))
  })

  if parts.size < 2 { return parts.join("") }
  "{parts[..parts.size - 1].join(", ")} and {parts[parts.size - 1]}"
}

// What a span would do, to follow the name in its suggestion.
pub fn preview(kept: Book, entry: Entry, span: Span) -> Text {
  Reach { changed, skipped } = reach_of(kept, entry, span)
  match span {
    :until(_, first, last) => {
      length =
        school_days_through(first, last, kept.holidays).size.with_noun("school day", "school days")
      "until {day_title(last)}, {length}{if changed.is_empty() { " (already out)" } else { "" }}"
    }
    :back(first) if changed.is_empty() and skipped.is_empty() => "isn't out on {day_title(first)}"
    :back(_) if changed.is_empty() => "back, but {day_list(skipped, kept.holidays)} can't be edited"
    :back(_) => "back, which clears {day_list(changed, kept.holidays)}"
  }
}

// The sentences that follow an Until or a Back. Those that can be very long come last.
pub fn span_news(before: Book, after: Book, reach: Reach) -> List<Text> {
  days = reach.changed.map(date => before.day(date))
  skipped_news(reach.skipped, after.holidays)
    + reopened_news(days, after, names_days: true)
    + stood_down_news(days, after, names_days: true)
}

pub fn keep_on_news(kept: Book, done: KeptOn) -> List<Text> {
  (given, left) = (done.days.sum(day => day.given), done.days.sum(day => day.left))
  given_on = day_list(done.days.filter(day => day.given > 0).map(day => day.date), kept.holidays)
  left_on = day_list(done.days.filter(day => day.left > 0).map(day => day.date), kept.holidays)

  (cover, teacher) = (kept.timetable.name_of(done.cover), kept.timetable.name_of(done.teacher))
  opening = "{cover} was given {given.with_noun("lesson", "lessons")} for {teacher}"
  [
    if given == 0 { "{opening}." } else { "{opening}, on {given_on}." },
    if left == 0 {
      "None are left open."
    } else {
      "{left.with_noun("is", "are")} left open, on {left_on}."
    },
  ] + skipped_news(done.skipped, kept.holidays)
}

// The warnings that follow a timetable edit.
pub fn revision_news(before: Book, after: Book, today: Date) -> List<Text> {
  var sentences = List<Text>()
  lost = before.cover_count() - after.cover_count()
  if lost > 0 {
    lessons = lost.with_noun("lesson", "lessons")
    sentences.push("The cover for {lessons} no longer fits, and has been taken off.")
  }

  without_work = after.work_lost_since(before, today)
  if without_work > 0 {
    sentences.push(
      "{without_work.with_noun("lesson has lost its", "lessons have lost their")} work."
    )
  }

  sentences
}

fn skipped_news(filed: [Date], holidays: Set<Holiday>) -> List<Text> {
  match filed.size {
    0 => []
    1 => ["{day_list(filed, holidays)} is filed, and was skipped."]
    else => ["{day_list(filed, holidays)} are filed, and were skipped."]
  }
}

// Who is no longer needed, and when. `before` has the days that a change reached, as they were.
// Until and Back name the days, even if there's just one.
pub fn stood_down_news(before: [Day], after: Book, names_days: Bool = false) -> List<Text> {
  var occasions = Map<StaffId, List<Text>>()
  for was in before {
    now = after.day(was.date)
    on_day = if names_days { "on {day_title(was.date)} " } else { "" }
    for slip in slips_for(after.timetable, was) {
      needless = slip.sessions.filter(session => not now.needs_cover(after.timetable, session))
      if needless.is_empty() { continue }
      periods = period_list(needless.map(session => session.period))
      occasions.get_or_insert(slip.id, []).push("{on_day}in {periods}")
    }
  }

  occasions.map(
    (id, listed) => "{after.timetable.name_of(id)} is no longer needed {listed.join(", or ")}."
  )
}

// The same for the lessons that have lost their cover and still need it, if there are any.
pub fn reopened_news(before: [Day], after: Book, names_days: Bool = false) -> List<Text> {
  var count = 0, days = List<Date>()
  for was in before {
    now = after.day(was.date)
    reopened = was.covers.count(
      (session, _) => not now.covers.has(session) and now.needs_cover(after.timetable, session)
    )
    count += reopened
    if reopened > 0 { days.push(was.date) }
  }

  if count == 0 { return [] }
  on_days = if names_days { ", on {day_list(days, after.holidays)}" } else { "" }
  ["{count.with_noun("lesson needs", "lessons need")} cover again{on_days}."]
}
