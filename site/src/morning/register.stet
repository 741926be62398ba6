// The lists on which absent staff and classes on trips are ticked off.
import widgets/combobox
import ../calendar
import ../commands
import ../day_edits
import ../office
import ../rules/away { When }
import ../rules/change_words { preview }
import ../rules/changes { Change }
import ../rules/name_search { search_by_name }
import ../rules/printouts { period_list }
import ../rules/school { Period }
import ../rules/school_days { day_title, previous_school_day, weekday_name }
import ../rules/spells { out_until }
import ../rules/ticks { Entry, change_on_entering, classes_in, people_in }
import ../rules/typed_tick { Extent, read_tick }
import ../rules/until_and_back { Span }
import ./other_days { OtherDays }
import ./picking

data Suggestion { entry: Entry, extent: Extent }

var last_typed: Entry? = none

live day_before = office.kept.day(previous_school_day(office.date, office.holidays))
live people = people_in(office.timetable)
live classes = classes_in(office.timetable)

fn name_of(entry: Entry) -> Text { entry.title(office.timetable) }

fn periods_out(entry: Entry) -> List<Period> { entry.periods_out(office.timetable, office.sheet) }

// An illness often lasts, so the secretary is reminded of who ended the last day absent.
fn was_absent_last(entry: Entry) -> Bool {
  entry is :person(id) and @day_before.absent.has(id, office.timetable.period_count)
}

fn mark(entry: Entry, when: When, is_out: Bool) { make_change(entry.marking(when, is_out)) }

fn make_change(change: Change) {
  day_edits.apply(change)
  picking.select_first_open()
}

fn toggle_period(entry: Entry, period: Period) {
  out = periods_out(entry)
  if out == [period] { return mark(entry, :all_day, false) }
  mark(entry, :during(period), not out.has(period))
}

pub view Register() {
  <section class="panel register" aria-labelledby="register-title">
    <h2 id="register-title">"Who is out?"</h2>
    <Search/>
    <Checklist title="Staff absent" entries={@people} class="people"/>
    <Checklist title="Classes away" entries={@classes} class="classes"/>
  </section>
}

fn change_for(entry: Entry, when: When) -> Change? {
  change_on_entering(office.timetable, office.sheet, entry, when)
}

fn change_days(entry: Entry, span: Span) {
  day_edits.apply_span(entry, span)
  picking.select_first_open()
}

fn suggestions(name: Str, extent: Extent) -> List<Suggestion> {
  if name.is_blank() { return [] }
  search_by_name(name, @people + @classes, entry => name_of(entry))
    .map(entry => Suggestion { entry, extent })
}

// Only "back" unticks, so that a name that's entered twice isn't marked present again.
fn tick_by_name(suggestion: Suggestion) {
  match suggestion.extent {
    :open_day(when) => if change_for(suggestion.entry, when) is some(change) { make_change(change) }
    :days(span) => change_days(suggestion.entry, span)
  }

  @last_typed = suggestion.entry
  Window.scroll_into_view("last-typed")
}

view Search() {
  var typed = ""
  var was_entered = false
  live names = (@people + @classes).map(entry => name_of(entry))
  live reading =
    read_tick(@typed, @names, office.timetable.period_count, office.date, office.holidays)
  live matches = if @reading is :tick(name, extent) { suggestions(name, extent) } else { [] }
  live refusal: Text? = if @reading is :refused(reason) { reason } else { none }

  <combobox.Combobox
    id="register-search"
    aria-label="Tick by name"
    placeholder="Name or class: 11A 5-6, Ann until Thu"
    mode={:auto_highlight}
    text={@typed}
    options={@matches}
    no_options={@refusal}
    on.input={(@typed, @was_entered) = (value, false)}
    on.keydown={
      if event.key == "Enter" { @was_entered = true }
      if @typed.is_empty() { commands.press_in_empty_field(event) }
    }
    on.pick={
      // A key that turns the page ticks nobody, so what's typed stays for the next Enter.
      if calendar.is_turning { return }
      tick_by_name(value)
      @typed = ""
    }
  >
    view row(suggestion) {
      <SuggestionText entry={suggestion.entry} extent={suggestion.extent}/>
    }
  </combobox.Combobox>

  // Enter closes the list, and the reason has to outlast that.
  if @was_entered and @refusal is some(reason) { <p class="danger" role="alert">{reason}</p> }
}

view SuggestionText(entry: Entry, extent: Extent) {
  match extent {
    :open_day(when) => {
      is_already_out = change_for(entry, when) is none
      "{name_of(entry)}{periods_typed(when)}"
      if is_already_out {
        <small class="muted">" (already out)"</small>
      } else if when is :all_day {
        ", all day"
      }
    }
    :days(span) => <span>
      {name_of(entry)}
      if span is :until(when, _, _) { {periods_typed(when)} }
      " " <small class="preview muted">{preview(office.kept, entry, span)}</small>
    </span>
  }
}

fn periods_typed(when: When) -> Text {
  match when {
    :all_day => ""
    :during(period) => ", period {period}"
    :between(first, last) => ", periods {first}-{last}"
    :among(listed) => ", {period_list(listed)}"
  }
}

view Checklist(title: Str, entries: [Entry], ...ul) {
  <h3 class="eyebrow">"{title}: {entries.count(entry => not periods_out(entry).is_empty())}"</h3>
  <ul aria-label={title} ...>
    for entry in entries key entry { <EntryRow entry={entry}/> }
  </ul>
}

view EntryRow(entry: Entry) {
  live name = name_of(entry)
  live out = periods_out(entry)
  live last_day = if @out.is_empty() { none } else { out_until(office.kept, entry, office.date) }

  <li class.out={not @out.is_empty()} id={if @last_typed == entry { "last-typed" }}>
    <label>
      <input
        type="checkbox"
        checked={not @out.is_empty()}
        on.change={mark(entry, :all_day, checked)}
      />
      <span data-name={@name}>{@name}</span>
    </label>
    // Tab skips the periods of those who are in, which the keyboard reaches by typing.
    <div class="periods">
      for period in office.timetable.periods() {
        <button
          class="plain"
          aria-label="{@name} is out in period {period}"
          aria-pressed={@out.has(period)}
          tabindex={if @out.is_empty() { -1 } else { 0 }}
          on.click={toggle_period(entry, period)}
        >
          "{period}"
        </button>
      }
    </div>
    if @last_day is some(last) { <p class="until">"Until {day_title(last)}"</p> }
    if not @out.is_empty() {
      <OtherDays key={(office.date, @name)} entry={entry} on.choose={change_days(entry, value)}/>
    }
    if @out.is_empty() and was_absent_last(entry) {
      <p class="reminder">
        <small class="badge warning">"Out on {weekday_name(@day_before.date.weekday())}"</small>
      </p>
    }
  </li>
}
