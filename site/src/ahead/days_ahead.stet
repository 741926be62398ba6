// The screen that shows who is out on the days to come, and what is still to be covered.
import locale
import time { Date }
import extra/data_table
import ../calendar
import ../office
import ../rules/coming_days { ComingDay, coming_days }
import ../screens

// Moves the focus up or down the days. From anywhere else, it goes to the first.
pub fn move_by(step: Int) {
  links = Window.find(".days-ahead .row-link", "data-date")
  at = links.find_where(((_, has_focus)) => has_focus)
  (date, _) = links.get(at.map(index => index + step) else 0) else return
  Window.focus("day-{date}")
}

fn open_sheet(date: Date) {
  office.open_day(date)
  screens.show(:morning)
}

pub view DaysAhead() {
  live days = coming_days(office.kept, calendar.today)
  live columns = [
    data_table.column("date", "Day", sortable: false),
    data_table.column("out", "Who is out", sortable: false, cell_class: "wrap"),
    data_table.column("covered", "Lessons covered", sortable: false),
  ]

  // It's one page, since a list that isn't paged draws only the rows in view, and keys need them
  // all.
  live query = data_table.Query { page_size: max(1, @days.size) }
  live rows = data_table.table(@days, day => "{day.date}", @columns, query: @query)

  <div class="screen days-ahead">
    <header class="screen-head">
      <div><h1>"Days ahead"</h1><p>{summary(@days)}</p></div>
    </header>
    <section class="panel">
      <data_table.Table table={@rows} label="Days ahead" empty="Nobody is out from today on.">
        view cell(day, field) {
          match field {
            "date" => <button
              class="link row-link"
              id="day-{day.date}"
              data-date="{day.date}"
              on.click={open_sheet(day.date)}
            >
              {locale.date(day.date, :full)}
            </button>
            "covered" => <CoverCount day={day}/>
            else => "{day.out}"
          }
        }
      </data_table.Table>
    </section>
  </div>
}

fn summary(days: [ComingDay]) -> Text {
  (lessons, day_count) = (days.sum(day => day.open), days.count(day => day.open > 0))
  if lessons == 0 { return "No lessons are open." }
  "{lessons.with_noun("lesson is", "lessons are")} open, on {day_count.with_noun("day", "days")}."
}

view CoverCount(day: ComingDay) {
  <span>
    if day.open > 0 { <b class="badge danger has-open">"{day.open} open"</b> " " }
    if day.is_filed { "{day.covered} (filed)" } else { "{day.covered} of {day.covered + day.open}" }
  </span>
}
