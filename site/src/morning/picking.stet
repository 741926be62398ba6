// The lesson that the secretary is working on, and who is offered for it.
import widgets/toasts
import ../calendar
import ../day_edits
import ../office
import ../rules/day { Session }
import ../rules/fill { fill_open_lessons }
import ../rules/names { is_same_name }
import ../rules/offers { Offer, offers_for }
import ../rules/school { StaffId }
import ../saving

// The first offers can be assigned by the keys 1 to 9.
pub const numbered_offers = 9

var chosen: Session? = none

// Until she chooses a lesson, or once it's no longer listed, this is the first that's open.
pub live selected: Session? = if @chosen is some(session) and office.gaps.has(session) {
  session
} else {
  (office.open_gaps + office.gaps).first()
}

pub live offered: List<Offer> = if @selected is some(session) {
  offers_for(office.timetable, office.sheet, office.term_tallies, session)
} else {
  []
}

// The rest of the staff.
pub live not_free: List<StaffId> =
  office.timetable.current_staff().filter(id => not @offered.any(offer => offer.id == id))

pub fn select(session: Session) { @chosen = session }

pub fn select_first_open() { @chosen = none }

pub fn focus_selected() {
  Window.focus(if @selected is none { "lessons-title" } else { "selected-lesson" })
}

pub fn move_by(step: Int) {
  at = office.gaps.find(@selected else return) else return
  @chosen = office.gaps[(at + step).clamp(0, office.gaps.size - 1)]
  focus_selected()
}

pub fn assign_numbered(index: Int) { assign(copy (@offered.get(index) else return)) }

// Gives the selected lesson to this person, and moves on to the next that's open.
pub fn assign(offer: Offer) {
  // The refusal below would blame the sheet, when this key has only turned the page.
  if calendar.is_turning { return }
  session = copy (@selected else return)
  if not day_edits.apply(:assign(session, offer.id)) {
    return toasts.show("The sheet has changed, so {offer.name} wasn't assigned.", kind: :warning)
  }

  @chosen = next_open_after(session) else session
  Window.scroll_into_view("selected-lesson")
}

// Someone whose whole name this is, unless it's also the name of someone who is offered.
pub fn not_free_named(typed: Str) -> StaffId? {
  if @offered.any(offer => is_same_name(offer.name, typed)) { return none }
  @not_free.first_where(id => is_same_name(office.timetable.name_of(id), typed))
}

pub fn say_not_free(id: StaffId) {
  session = @selected else return
  toasts.show(
    "{office.timetable.name_of(id)} isn't free in period {session.period}.",
    kind: :warning,
  )
}

fn next_open_after(session: Session) -> Session? {
  at = try office.gaps.find(session)
  (office.gaps[at..] + office.gaps[..at]).first_where(gap => office.open_gaps.has(gap))
}

pub fn reopen() {
  session = copy (@selected else return)
  day_edits.apply(:reopen(session))
  @chosen = session
}

pub fn keep_on() {
  session = copy (@selected else return)
  day_edits.keep_cover_on(session)
  @chosen = session
}

// An Undo that changes the cover of just one listed lesson selects it, so that it can be put right.
pub fn undo() {
  undone = saving.undo_edit() else return
  had = undone.day(office.date).covers
  [session] = office.gaps.filter(gap => had.get(gap) != office.sheet.covers.get(gap)) else return
  @chosen = session

  // The focus follows from another lesson, but isn't taken from a search.
  if not Window.find(".lesson:focus", "id").is_empty() { focus_selected() }
  Window.scroll_into_view("selected-lesson")
}

pub fn fill_the_rest() {
  if office.open_gaps.is_empty() { return }
  open_date = office.date
  filled = saving.edit_book(it => fill_open_lessons(edit it, open_date)) else return
  left = office.open_gaps.size
  remainder = if left == 0 { "" } else { " Nobody is free for the {left} left." }
  toasts.show("Filled {filled.with_noun("lesson", "lessons")}.{remainder}")
  select_first_open()
}
