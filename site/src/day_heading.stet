import icons { Icon }
import locale
import time { Date }
import widgets/menus
import ./calendar
import ./office
import ./rules/school_days { first_school_day_from, next_school_day, previous_school_day }

// The open day with its state of cover, and the controls for going to another.
pub view DayHeading(children: view()) {
  <header class="screen-head no-print">
    <div>
      <h1>
        {locale.date(office.date, :full)}
        if office.date != calendar.today {
          " " <span class="badge warning">{locale.relative_date(office.date, calendar.today)}</span>
        }
      </h1>
      <p id="progress" role="status">{progress()}</p>
    </div>
    <div class="row">
      <DayPicker/>
      children()
    </div>
  </header>
}

fn progress() -> Text {
  if office.sheet.is_filed {
    return "{office.sheet.covers.size.with_noun("lesson was", "lessons were")} covered."
  }

  (total, open) = (office.gaps.size, office.open_gaps.size)
  if total == 0 { return "No lessons need cover." }
  covered = "{total - open} of {total.with_noun("lesson", "lessons")} covered"
  if open == 0 { "{covered}. Ready to print." } else { "{covered}, {open} to go." }
}

view DayPicker() {
  <div class="day-picker">
    <button
      class="ghost icon"
      aria-label="Previous day"
      on.click={office.open_day(previous_school_day(office.date, office.holidays))}
    >
      <Icon name={icons.chevron_left}/>
    </button>
    <button
      class="ghost"
      disabled={office.date == first_school_day_from(calendar.today, office.holidays)}
      on.click={office.open_day(calendar.today)}
    >
      "Today"
    </button>
    <button
      class="ghost icon"
      aria-label="Next day"
      on.click={office.open_day(next_school_day(office.date, office.holidays))}
    >
      <Icon name={icons.chevron_right}/>
    </button>
    <menus.Popover class="ghost icon" aria-label="Go to a date" popup_label="Another date">
      view label() { <Icon name={icons.calendar_days}/> }
      <DateForm/>
    </menus.Popover>
  </div>
}

view DateForm() {
  var typed: Date? = office.date

  fn go() {
    office.open_day(@typed else return)
    menus.close_popover()
  }

  <form on.submit={go()}>
    <label>"Date" <input type="date" required value={edit @typed}/></label>
    <button>"Open this day"</button>
  </form>
}
