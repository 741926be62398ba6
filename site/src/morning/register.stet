// The lists on which absent staff and classes on trips are ticked off.
import text_search
import widgets/combobox
import ../commands
import ../office
import ../rules/away { When }
import ../rules/changes { Change }
import ../rules/school { Period, StaffId }
import ../rules/school_days { previous_school_day, weekday_name }
import ./picking

type Entry = person(StaffId) | class(Text)

var last_typed: Entry? = none

live day_before = office.kept.day(previous_school_day(office.date))
live people = office.timetable.current_staff().map(id => Entry.person(id))
live classes = office.timetable.classes().map(name => Entry.class(name))

fn name_of(entry: Entry) -> Text {
  match entry {
    :person(id) => office.timetable.name_of(id)
    :class(name) => name
  }
}

fn periods_out(entry: Entry) -> List<Period> {
  office.timetable.periods().filter(period => match entry {
    :person(id) => office.sheet.absent.has(id, period)
    :class(name) => office.sheet.trips.has(name, period)
  })
}

// An illness often lasts, so the secretary is reminded of who ended the last day absent.
fn was_absent_last(entry: Entry) -> Bool {
  entry is :person(id) and @day_before.absent.has(id, office.timetable.period_count)
}

fn mark(entry: Entry, when: When, is_out: Bool) {
  change: Change = match entry {
    :person(id) => if is_out { :mark_absent(id, when) } else { :mark_present(id, when) }
    :class(name) => if is_out { :send_away(name, when) } else { :bring_back(name, when) }
  }

  office.apply(change)
  picking.select_first_open()
}

fn toggle_period(entry: Entry, period: Period) {
  out = periods_out(entry)
  if out == [period] { return mark(entry, :all_day, false) }
  mark(entry, :during(period), not out.has(period))
}

pub view Register() {
  <section class="panel register" aria-labelledby="register-title">
    <h2 id="register-title">"Who is out?"</h2>
    <Search/>
    <Checklist title="Staff absent" entries={@people} class="people"/>
    <Checklist title="Classes away" entries={@classes} class="classes"/>
  </section>
}

// A pick only ever ticks, so that a name that's entered twice isn't marked present again.
fn tick_by_name(entry: Entry) {
  if periods_out(entry).is_empty() { mark(entry, :all_day, true) }
  @last_typed = entry
  Window.scroll_into_view("last-typed")
}

view Search() {
  var typed = ""
  live matches = if @typed.is_blank() { [] } else { named(@typed.trim()) }

  <combobox.Combobox
    id="register-search"
    aria-label="Tick by name"
    placeholder="Type a name or class, then Enter"
    mode={:auto_highlight}
    text={@typed}
    options={@matches}
    on.input={@typed = value}
    on.keydown={if @typed.is_empty() { commands.press_in_empty_field(event) }}
    on.pick={
      tick_by_name(value)
      @typed = ""
    }
  >
    view row(entry) {
      {name_of(entry)}
      if not periods_out(entry).is_empty() { <small class="muted">" (already out)"</small> }
    }
  </combobox.Combobox>
}

// Names with a word that begins this way come first, so "an" finds Ann before Daniel.
fn named(typed: Str) -> List<Entry> {
  found = (@people + @classes).filter(entry => text_search.contains(name_of(entry), typed))
  start = text_search.fold(typed)
  found.sorted_by(entry => not " {text_search.fold(name_of(entry))}".contains(" {start}"))
}

view Checklist(title: Str, entries: [Entry], ...ul) {
  <h3 class="eyebrow">"{title}: {entries.count(entry => not periods_out(entry).is_empty())}"</h3>
  <ul aria-label={title} ...>
    for entry in entries key entry { <EntryRow entry={entry}/> }
  </ul>
}

view EntryRow(entry: Entry) {
  live name = name_of(entry)
  live out = periods_out(entry)

  <li class.out={not @out.is_empty()} id={if @last_typed == entry { "last-typed" }}>
    <label>
      <input
        type="checkbox"
        checked={not @out.is_empty()}
        on.change={mark(entry, :all_day, checked)}
      />
      <span>{@name}</span>
    </label>
    if not @out.is_empty() {
      <div class="periods">
        for period in office.timetable.periods() {
          <button
            class="plain"
            aria-label="{@name} is out in period {period}"
            aria-pressed={@out.has(period)}
            on.click={toggle_period(entry, period)}
          >
            "{period}"
          </button>
        }
      </div>
    } else if was_absent_last(entry) {
      <small class="badge warning">"Out on {weekday_name(@day_before.date.weekday())}"</small>
    }
  </li>
}
