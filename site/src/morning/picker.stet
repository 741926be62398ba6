// The selected lesson, and the list of people who could cover it.
import icons { Icon }
import widgets/combobox
import ../calendar
import ../commands
import ../office
import ../rules/day { Session }
import ../rules/lines { line_for, period_title }
import ../rules/name_search { search_by_name }
import ../rules/offers { Offer }
import ./picking
import ./walk_map { WalkMap }

const double_click_time = 400ms

var last_click: Moment? = none

// A pick moves on to the next lesson, which the second half of a double click mustn't assign too.
fn pick_by_pointer(offer: Offer) {
  now = Clock.now()
  if @last_click is some(last) and last <= now < last + double_click_time { return }
  @last_click = now
  picking.assign(offer)
}

fn offer_number(key: KeyEvent) -> Int? {
  if key.ctrl or key.meta or key.alt { none } else { key.key.to_int() }
}

pub view Picker() {
  <section class="panel picker" aria-labelledby="picker-title">
    if picking.selected is some(session) {
      <LessonHeading session={session}/>
      if picking.offered.is_empty() {
        <p class="alert warning">
          "Nobody is free in period {session.period}. Add a substitute on the Timetable screen, or reopen another lesson in this period."
        </p>
      } else {
        <OfferList session={session}/>
      }
    } else {
      <h2 id="picker-title">"Who can cover?"</h2>
      <p class="muted">
        "When a lesson needs cover, everyone who could take it is listed here, best first."
      </p>
    }
  </section>
}

view LessonHeading(session: Session) {
  live line = line_for(office.timetable, office.sheet, session)

  <header>
    <div>
      <p class="eyebrow">{period_title(office.timetable, session.period)}</p>
      <h2 id="picker-title">"{session.lesson.title()} in {session.lesson.room}"</h2>
      <p class="muted">"For {@line.absent}"</p>
    </div>
    if @line.cover is not none {
      <div class="actions">
        <button class="small" on.click={picking.reopen()}>"Reopen"</button>
        <button class="small" on.click={picking.keep_on()}>"Keep on"</button>
      </div>
    }
  </header>
}

view OfferList(session: Session) {
  var typed = ""
  live matches = search_by_name(@typed, picking.offered, offer => offer.name)
  live list = combobox.choices(@matches, mode: :always_open, on.pick: pick_by_pointer(value))

  fn start_over() {
    @typed = ""
    @list.start_over()
  }

  task follow_the_lesson {
    restart on session

    start_over()
  }

  fn press(key: KeyEvent) {
    if @typed.is_empty() and offer_number(key) is some(number) {
      key.prevent_default()
      if not key.repeat { picking.assign_numbered(number - 1) }
    } else if key.key != "Enter" {
      _ = @list.press(key)
    } else if not key.repeat {
      enter()
    }
  }

  fn enter() {
    // A key that turns the page assigns nobody, so it mustn't clear the search or answer it.
    if calendar.is_turning { return }

    // The whole name of someone who isn't free doesn't mean another whose name has it inside.
    if picking.not_free_named(@typed) is some(id) { return picking.say_not_free(id) }
    picking.assign(copy @matches[@list.active else return])
    start_over()
  }

  <input
    id="cover-search"
    role="combobox"
    aria-label="Choose cover"
    placeholder="Press a number, or type a name and Enter"
    autocomplete="off"
    aria-expanded="true"
    aria-controls={@list.id}
    aria-activedescendant={@list.active_id}
    value={edit @typed}
    on.input={@list.start_over()}
    on.keydown={
      press(event)
      if @typed.is_empty() { commands.press_in_empty_field(event) }
    }
  />
  <div class="offer-grid eyebrow headings" aria-hidden="true">
    <span></span><span>"Who"</span><span>"Subject"</span><span>"Walk"</span><span>"This term"</span>
  </div>
  <div class="offers">
    <combobox.Listbox
      list={@list}
      popup_label="Who can cover"
      no_options="Nobody of that name is free then."
    >
      view row(offer) { <OfferRow offer={offer} session={session}/> }
    </combobox.Listbox>
  </div>
  if @list.active is some(index) and @matches.get(index) is some(offer) {
    <WalkMap offer={offer} to={session.lesson.room}/>
  }
}

view OfferRow(offer: Offer, session: Session) {
  is_assigned = office.sheet.covers.get(session) == offer.id

  <div class="offer offer-grid" class.assigned={is_assigned}>
    <span>
      if picking.offered.find(offer) is some(index) and index < picking.numbered_offers {
        <kbd>"{index + 1}"</kbd>
      }
    </span>
    <span>
      <b class="name">{offer.name}</b>
      <small class="source source-{offer.source.name}">
        if is_assigned { "Covering this" } else { {offer.source.label} }
        if offer.day_count > 0 { " · {offer.day_count} today" }
      </small>
    </span>
    <span class="subject" class.matched={offer.teaches_subject}>
      if offer.teaches_subject { <Icon name={icons.check}/> "Match" } else { "Other" }
    </span>
    <span class="walk">
      if offer.metres is some(metres) { "{metres} m" } else { "? m" }
    </span>
    <span class="term-count">{offer.term_count.with_noun("cover", "covers")}</span>
  </div>
}
