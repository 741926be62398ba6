// The saved book, and the only ways to change it: an edit, a replacement, Undo and Redo.
import json
import storage
import extra/undo
import widgets/toasts
import ./calendar
import ./news
import ./rules/book { Book }
import ./rules/sample { sample_book }

const storage_key = "cover-book"

var history = undo.History<Book>.new(max_steps: 50)

live saved = storage.slot(
  storage_key,
  sample_book(calendar.today),
  shows_notice: false,
  on.outside_change: @history.clear(),
)

pub live kept = @saved.value
pub live has_failed = @saved.has_failed
pub live is_unreadable = @saved.is_unreadable
pub live can_undo = @history.can_undo()
pub live can_redo = @history.can_redo()

// Takes in any save that this tab hasn't heard of. Returns false if the records can't be read.
pub fn read_newest() -> Bool {
  @saved.read_again()
  if @is_unreadable { @history.clear() }
  not @is_unreadable
}

// Nothing is saved for a key that's turning the page. Nor is it while the records can't be read,
// since the book is then only a stand-in.
fn get_ready_to_save() -> Bool { not calendar.is_turning and read_newest() }

// Every edit goes through here, so that it's saved at once and can be undone. It returns none if
// nothing may be saved now, or if an id no longer means the person who was showing.
pub fn edit_book<R: Owned>(make_change: pure fn(edit Book) -> R) -> ignorable R? {
  shown = @kept.timetable.staff.keys().map(id => @kept.timetable.as_shown(id))
  if not get_ready_to_save() { return none }
  if not shown.all(who => @kept.timetable.still_has(who)) {
    say_staff_changed("nothing was saved")
    return none
  }

  (before, outcome) = @saved.change(it => (copy it, make_change(edit it)))
  if before != @kept { @history.record(before) }
  outcome
}

pub fn say_staff_changed(outcome: Str) {
  toasts.show("Another tab has changed the staff, so {outcome}.", kind: :warning)
}

// This is the only way to save over records that can't be read, and Undo can't go back to those.
pub fn replace_book(replacement: Book) {
  if read_newest() {
    edit_book(it => it = copy replacement)
    return
  }

  @saved.set(replacement)

  // The slot keeps a copy of the old text first. If there's no room for that, it has to go.
  if @has_failed and Storage.set(:local, storage_key, json.encode(replacement)) {
    @saved.set(replacement)
  }
}

// Returns the book as it was before the Undo, or none if there was nothing to undo.
pub fn undo_edit() -> Book? {
  if not get_ready_to_save() { return none }
  undone = copy @kept
  var version = copy undone
  if not @history.undo(edit version) { return none }
  show_version(version)
  undone
}

pub fn redo_edit() {
  if not get_ready_to_save() { return }
  var version = copy @kept
  if @history.redo(edit version) { show_version(version) }
}

// If that changes just one day's sheet, the day is opened, so that nothing is undone out of sight.
fn show_version(version: Book) {
  if version.timetable == @kept.timetable and version.days_unlike(@kept) is [changed] {
    calendar.want(changed)
  }

  @saved.set(version)
  news.withdraw()
}
