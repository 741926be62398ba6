// Saves an edit to the timetable, or holds it until the secretary has answered about today's cover.
import time { Date }
import widgets/toasts
import ./calendar
import ./office
import ./rules/book { Answer, Book, cover_at_stake }
import ./rules/change_words { revision_news }
import ./rules/school { Person, School, ShownPerson }
import ./saving

// A timetable edit that's waiting for an answer, with the book and the day that it was made on.
data HeldEdit { before: Book, today: Date, revised: School, confirmation: Text? }

var held: HeldEdit? = none

// While an edit is held, this is how many of today's lessons it would take the cover off.
pub live lessons_at_stake: Int? =
  @held.map(it => cover_at_stake(it.before.day(it.today), it.revised))

// An edit that would take off some of today's cover is held until `settle_held_edit` is called.
// `confirmation` is shown once it has been made.
pub fn edit_timetable(make_change: pure fn(edit School), confirmation: Text? = none) {
  revise(make_change, none, confirmation)
}

// For a question or a form, which may have been open for some time. `verb` is as in "removed".
pub fn edit_person(who: ShownPerson, verb: Str, make_change: pure fn(edit Person)) {
  if not saving.read_newest() { return }
  if not office.timetable.still_has(who) {
    return saving.say_staff_changed("{who.name} wasn't {verb}")
  }

  edit_timetable(it => make_change(edit it.staff[who.id]))
}

// With no answer, the edit is dropped.
pub fn settle_held_edit(answer: Answer?) {
  asked = @held.take() else return
  if answer is none { return }

  // The answer is only good for what was asked, and another tab or midnight may have changed that.
  if not saving.read_newest() or office.kept != asked.before or calendar.today != asked.today {
    return toasts.show("The sheet has changed, so the timetable wasn't edited.", kind: :warning)
  }

  revise(it => it = copy asked.revised, answer, asked.confirmation)
}

fn revise(make_change: pure fn(edit School), answer: Answer?, confirmation: Text?) {
  from = calendar.today
  (before, revised, was_made) = saving.edit_book(it => {
    var revised = copy it.timetable
    make_change(edit revised)
    (copy it, copy revised, it.revise(revised, from, answer))
  }) else return

  if not was_made {
    @held = HeldEdit { before, today: from, revised, confirmation }
    return
  }

  for sentence in revision_news(before, office.kept, from) { toasts.show(sentence, kind: :warning) }
  if confirmation is some(text) { toasts.show(text) }
}
