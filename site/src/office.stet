// The state that every screen shares: the saved book, and the day that it's open at.
import time { Date }
import widgets/dialog
import widgets/toasts
import ./calendar
import ./news
import ./rules/book { Answer, Book, cover_at_stake }
import ./rules/change_words { keep_on_news, reopened_news, span_news, stood_down_news }
import ./rules/changes { Change }
import ./rules/day { Session }
import ./rules/entries { Entry }
import ./rules/keep_on { keep_on }
import ./rules/school { Named, Person, School }
import ./rules/school_days { day_title, first_school_day_from }
import ./rules/tallies { Tallies, term_of }
import ./rules/until_and_back { Span, enter_span }
import ./saving

// A timetable edit that's waiting for an answer, with the book and the day that it was made on.
data HeldEdit { before: Book, today: Date, revised: School, confirmation: Text? }

var held: HeldEdit? = none

pub live kept = saving.kept
pub live timetable = @kept.timetable
pub live holidays = @kept.holidays

// It's a school day however the holidays change, as by Redo, a backup or another tab.
pub live date = first_school_day_from(calendar.wanted_day, @holidays)
pub live sheet = @kept.day(@date)
pub live gaps = @sheet.gaps(@timetable)
pub live open_gaps = @sheet.open_gaps(@timetable)
pub live term = term_of(@date, @kept.term_starts)
pub live term_tallies = Tallies(@kept, @term)

// While an edit is held, this is how many of today's lessons it would take the cover off.
pub live lessons_at_stake: Int? =
  @held.map(it => cover_at_stake(it.before.day(it.today), it.revised))

// Asks before something is removed or erased. A key that turns the page leaves the question open.
pub fn confirm(question: Str, accept: Str, detail: Str = "") -> Bool {
  loop {
    is_yes = await dialog.confirm(question, detail: detail, accept: accept, is_destructive: true)
    if not (is_yes and calendar.is_turning) { return is_yes }
  }
}

pub fn open_day(wanted: Date) { calendar.want(first_school_day_from(wanted, @holidays)) }

pub fn apply(change: Change) -> ignorable Bool {
  open_date = @date
  (before, was_allowed) =
    saving.edit_book(it => (it.day(open_date), it.apply(open_date, change))) else return false

  // Another tab has just made that day a holiday, so there's no news about the sheet that's
  // showing.
  if @date != open_date { return was_allowed }

  news.show(stood_down_news([before], @kept))
  for sentence in reopened_news([before], @kept) { toasts.show(sentence) }

  was_allowed
}

pub fn apply_span(entry: Entry, span: Span) {
  (before, reach) = saving.edit_book(it => (copy it, enter_span(edit it, entry, span))) else return
  if span is :back(first) and reach.changed.is_empty() and reach.skipped.is_empty() {
    return toasts.show("{entry.title(@timetable)} isn't out on {day_title(first)}.", kind: :warning)
  }

  news.show(span_news(before, @kept, reach))
}

pub fn keep_cover_on(session: Session) {
  open_date = @date
  outcome = saving.edit_book(it => keep_on(edit it, open_date, session)) else return
  done = outcome else return toasts.show("This lesson has nobody to keep on.", kind: :warning)
  news.show(keep_on_news(@kept, done))
}

// An edit that would take off some of today's cover is held until `settle_held_edit` is called.
// `confirmation` is shown once it has been made.
pub fn edit_timetable(make_change: pure fn(edit School), confirmation: Text? = none) {
  revise(make_change, none, confirmation)
}

// For a question or a form, which may have been open for some time. `verb` is as in "removed".
pub fn edit_person(who: Named, verb: Str, make_change: pure fn(edit Person)) {
  if not saving.read_newest() { return }
  if not @timetable.still_has(who) { return saving.say_staff_changed("{who.name} wasn't {verb}") }
  edit_timetable(it => make_change(edit it.staff[who.id]))
}

// With no answer, the edit is dropped.
pub fn settle_held_edit(answer: Answer?) {
  asked = @held.take() else return
  if answer is none { return }

  // The answer is only good for what was asked, and another tab or midnight may have changed that.
  if not saving.read_newest() or @kept != asked.before or calendar.today != asked.today {
    return toasts.show("The sheet has changed, so the timetable wasn't edited.", kind: :warning)
  }

  revise(it => it = copy asked.revised, answer, asked.confirmation)
}

fn revise(make_change: pure fn(edit School), answer: Answer?, confirmation: Text?) {
  from = calendar.today
  (before, revised, was_made) = saving.edit_book(it => {
    var revised = copy it.timetable
    make_change(edit revised)
    (copy it, copy revised, it.revise(revised, from, answer))
  }) else return

  if not was_made {
    @held = HeldEdit { before, today: from, revised, confirmation }
    return
  }

  lost = before.cover_count() - @kept.cover_count()
  if lost > 0 {
    lessons = lost.with_noun("lesson", "lessons")
    toasts.show("The cover for {lessons} no longer fits, and has been taken off.", kind: :warning)
  }

  without_work = @kept.work_lost_since(before, from)
  if without_work > 0 {
    lessons = without_work.with_noun("lesson has lost its", "lessons have lost their")
    toasts.show("{lessons} work.", kind: :warning)
  }

  if confirmation is some(text) { toasts.show(text) }
}
