// The state that every screen shares: the saved book, and the day that it's open at.
import json
import storage
import time { Date }
import extra/undo
import widgets/dialog
import widgets/toasts
import ./calendar
import ./rules/book { Answer, Book, cover_at_stake }
import ./rules/change_words { keep_on_news, reopened_news, span_news, stood_down_news }
import ./rules/changes { Change }
import ./rules/day { Session }
import ./rules/entries { Entry }
import ./rules/keep_on { keep_on }
import ./rules/sample { sample_book }
import ./rules/school { Named, Person, School }
import ./rules/school_days { day_title, first_school_day_from }
import ./rules/tallies { Tallies, term_of }
import ./rules/until_and_back { Span, enter_span }

const storage_key = "cover-book"

// A timetable edit that's waiting for an answer, with the book and the day that it was made on.
data HeldEdit { before: Book, today: Date, revised: School, confirmation: Text? }

var history = undo.History<Book>.new(max_steps: 50)
var held: HeldEdit? = none

live saved = storage.slot(
  storage_key,
  sample_book(calendar.today),
  shows_notice: false,
  on.outside_change: @history.clear(),
)

pub live has_save_failed = @saved.has_failed
pub live is_unreadable = @saved.is_unreadable
pub live can_undo = @history.can_undo()
pub live can_redo = @history.can_redo()
pub live kept = @saved.value
pub live timetable = @kept.timetable
pub live holidays = @kept.holidays

// It's a school day however the holidays change, as by Redo, a backup or another tab.
pub live date = first_school_day_from(calendar.wanted_day, @holidays)
pub live sheet = @kept.day(@date)
pub live gaps = @sheet.gaps(@timetable)
pub live open_gaps = @sheet.open_gaps(@timetable)
pub live term = term_of(@date, @kept.term_starts)
pub live term_tallies = Tallies(@kept, @term)

// While an edit is held, this is how many of today's lessons it would take the cover off.
pub live lessons_at_stake: Int? =
  @held.map(it => cover_at_stake(it.before.day(it.today), it.revised))

// Asks before something is removed or erased. A key that turns the page leaves the question open.
pub fn confirm(question: Str, accept: Str, detail: Str = "") -> Bool {
  loop {
    is_yes = await dialog.confirm(question, detail: detail, accept: accept, is_destructive: true)
    if not (is_yes and calendar.is_turning) { return is_yes }
  }
}

pub fn open_day(wanted: Date) { calendar.want(first_school_day_from(wanted, @holidays)) }

// Takes in any save that this tab hasn't heard of. Returns false if the records can't be read.
fn read_newest() -> Bool {
  @saved.read_again()
  if @is_unreadable { @history.clear() }
  not @is_unreadable
}

// Every edit goes through here, so that it's saved at once and can be undone. While the saved
// records can't be read, the book is only a stand-in, so this saves nothing and returns none. It
// does the same while the page is turning, or if an id no longer means the person who was showing.
pub fn edit_book<R: Owned>(make_change: pure fn(edit Book) -> R) -> ignorable R? {
  shown = @timetable.staff.keys().map(id => @timetable.named(id))
  if calendar.is_turning or not read_newest() { return none }
  if not shown.all(who => @timetable.still_has(who)) {
    say_staff_changed("nothing was saved")
    return none
  }

  (before, outcome) = @saved.change(it => (copy it, make_change(edit it)))
  if before != @kept { @history.record(before) }
  outcome
}

fn say_staff_changed(outcome: Str) {
  toasts.show("Another tab has changed the staff, so {outcome}.", kind: :warning)
}

// This is the only way to save over records that can't be read, and Undo can't go back to those.
pub fn replace_book(replacement: Book) {
  if read_newest() {
    edit_book(it => it = copy replacement)
    return
  }

  @saved.set(replacement)

  // The slot keeps a copy of the old text first. If there's no room for that, it has to go.
  if @has_save_failed and Storage.set(:local, storage_key, json.encode(replacement)) {
    @saved.set(replacement)
  }
}

pub fn apply(change: Change) -> ignorable Bool {
  open_date = @date
  (before, was_allowed) =
    edit_book(it => (it.day(open_date), it.apply(open_date, change))) else return false

  // Another tab has just made that day a holiday, so there's no news about the sheet that's
  // showing.
  if @date != open_date { return was_allowed }

  sentences = stood_down_news([before], @kept)
  if not sentences.is_empty() { show_news(sentences.join(" ")) }
  for sentence in reopened_news([before], @kept) { toasts.show(sentence) }

  was_allowed
}

pub fn apply_span(entry: Entry, span: Span) {
  (before, reach) = edit_book(it => (copy it, enter_span(edit it, entry, span))) else return
  if span is :back(first) and reach.changed.is_empty() and reach.skipped.is_empty() {
    return toasts.show("{entry.title(@timetable)} isn't out on {day_title(first)}.", kind: :warning)
  }

  sentences = span_news(before, @kept, reach)
  if not sentences.is_empty() { show_news(sentences.join(" ")) }
}

pub fn keep_cover_on(session: Session) {
  open_date = @date
  outcome = edit_book(it => keep_on(edit it, open_date, session)) else return
  done = outcome else return toasts.show("This lesson has nobody to keep on.", kind: :warning)
  show_news(keep_on_news(@kept, done).join(" "))
}

// It names people who may already hold a slip, or other days, so there's time to note them. A toast
// with a button goes when its action is stopped, which lets Undo withdraw it.
action show_news(text: Text) {
  overlap if running

  _ = await toasts.show_with_button(text, "Noted", kind: :warning, duration: 20s)
}

// An edit that would take off some of today's cover is held until `settle_held_edit` is called.
// `confirmation` is shown once it has been made.
pub fn edit_timetable(make_change: pure fn(edit School), confirmation: Text? = none) {
  revise(make_change, none, confirmation)
}

// For a question or a form, which may have been open for some time. `verb` is as in "removed".
pub fn edit_person(who: Named, verb: Str, make_change: pure fn(edit Person)) {
  if not read_newest() { return }
  if not @timetable.still_has(who) { return say_staff_changed("{who.name} wasn't {verb}") }
  edit_timetable(it => make_change(edit it.staff[who.id]))
}

// With no answer, the edit is dropped.
pub fn settle_held_edit(answer: Answer?) {
  asked = @held.take() else return
  if answer is none { return }

  // The answer is only good for what was asked, and another tab or midnight may have changed that.
  if not read_newest() or @kept != asked.before or calendar.today != asked.today {
    return toasts.show("The sheet has changed, so the timetable wasn't edited.", kind: :warning)
  }

  revise(it => it = copy asked.revised, answer, asked.confirmation)
}

fn revise(make_change: pure fn(edit School), answer: Answer?, confirmation: Text?) {
  from = calendar.today
  (before, revised, was_made) = edit_book(it => {
    var revised = copy it.timetable
    make_change(edit revised)
    (copy it, copy revised, it.revise(revised, from, answer))
  }) else return

  if not was_made {
    @held = HeldEdit { before, today: from, revised, confirmation }
    return
  }

  lost = before.cover_count() - @kept.cover_count()
  if lost > 0 {
    lessons = lost.with_noun("lesson", "lessons")
    toasts.show("The cover for {lessons} no longer fits, and has been taken off.", kind: :warning)
  }

  without_work = @kept.work_lost_since(before, from)
  if without_work > 0 {
    lessons = without_work.with_noun("lesson has lost its", "lessons have lost their")
    toasts.show("{lessons} work.", kind: :warning)
  }

  if confirmation is some(text) { toasts.show(text) }
}

// Returns the book as it was before the Undo, or none if there was nothing to undo.
pub fn undo_edit() -> Book? {
  if calendar.is_turning or not read_newest() { return none }
  undone = copy @kept
  var version = copy undone
  if not @history.undo(edit version) { return none }
  show_version(version)
  undone
}

pub fn redo_edit() {
  if calendar.is_turning or not read_newest() { return }
  var version = copy @kept
  if @history.redo(edit version) { show_version(version) }
}

// If that changes just one day's sheet, the day is opened, so that nothing is undone out of sight.
fn show_version(version: Book) {
  if version.timetable == @timetable and version.days_unlike(@kept) is [changed] {
    calendar.want(changed)
  }

  @saved.set(version)
  show_news.stop()
}
