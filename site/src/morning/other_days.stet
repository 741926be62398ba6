// Until and Back for the mouse. They open inside a ticked row, so that they cover no name.
import icons { Icon }
import page
import time { Date }
import ../office
import ../rules/away { When }
import ../rules/change_words { preview }
import ../rules/ticks { Entry }
import ../rules/typed_day { out_of_reach }
import ../rules/until_and_back { Span, back_on, out_through }

// Until repeats the periods that are ticked on the open day.
fn ticked_periods(entry: Entry) -> When {
  out = entry.periods_out(office.timetable, office.sheet)
  if out.size == office.timetable.period_count { :all_day } else { :among(out) }
}

pub view OtherDays(entry: Entry, on.choose: Span) {
  var is_open = false
  var form_id: HtmlName = "span-form-{page.uuid()}"

  <button
    class="plain other-days"
    aria-label="Until or back for {entry.title(office.timetable)}"
    data-tip="Until or back"
    aria-expanded={@is_open}
    on.click={
      @is_open = not @is_open
      if @is_open { Window.scroll_into_view(@form_id) }
    }
  >
    <Icon name={icons.calendar_range}/>
  </button>
  if @is_open {
    <SpanForm
      id={@form_id}
      entry={entry}
      on.choose={
        on.choose(value)
        @is_open = false
      }
      on.keydown.escape={@is_open = false}
    />
  }
}

view SpanForm(entry: Entry, on.choose: Span, ...div) {
  var chosen: Date? = office.date

  <div
    class="span-form"
    role="group"
    aria-label="Other days for {entry.title(office.timetable)}"
    ...
  >
    <input type="date" aria-label="Day" autofocus min={office.date} value={edit @chosen}/>
    day = @chosen else return
    if out_of_reach(day, office.date) is some(refusal) {
      <p class="danger" role="alert">{refusal.reason()}</p>
    } else {
      until = out_through(ticked_periods(entry), office.date, day, office.holidays)
      back = back_on(day, office.holidays)
      <Choice label="Until" entry={entry} span={until} on.choose={on.choose(until)}/>
      <Choice label="Back" entry={entry} span={back} on.choose={on.choose(back)}/>
    }
  </div>
}

view Choice(label: Str, entry: Entry, span: Span, on.choose) {
  <button class="small" on.click={on.choose()}>{label}</button>
  <small>{preview(office.kept, entry, span)}</small>
}
