// The screen for the things that are set once.
import time { TimeOfDay }
import widgets/toasts
import ../asking
import ../autosave { autosave }
import ../office
import ../rules/sample { book_named }
import ../rules/school { Period, max_periods }
import ../saving
import ../timetable_edits
import ./plan_editor { PlanEditor }
import ./records { Records }

fn rename(typed: Str) {
  name = "{typed.trim()}"
  if name.is_empty() or name == office.timetable.name { return }
  if office.kept.is_sample { return ask_to_erase_the_sample(name) }
  timetable_edits.edit_timetable(it => it.name = name)
}

action ask_to_erase_the_sample(name: Text) {
  skip if running

  if await asking.confirm(
    "Erase the sample, and start {name}?",
    "Erase it",
    detail: "Its made-up people, timetable, site plan and cover go. The periods and bell times stay.",
  ) {
    // Another tab may have put a real school in its place meanwhile.
    saving.edit_book(it => if it.is_sample { it = book_named(name, it.timetable) })
  }
}

// A lesson in a period that had gone would never be listed for cover.
fn set_period_count(count: Period) {
  last = office.timetable.last_period_taught()
  if count < last {
    return toasts.show("There are still lessons in period {last}.", kind: :warning)
  }

  timetable_edits.edit_timetable(it => it.set_period_count(count))
}

fn set_bell(period: Period, start: TimeOfDay?) {
  timetable_edits.edit_timetable(it => if start is some(bell) {
    it.bells[period] = bell
  } else {
    it.bells.swap_remove(period)
  })
}

pub view Setup() {
  <div class="screen">
    <header class="screen-head">
      <div>
        <h1>"School"</h1>
        <p>"Changes here are saved as you make them."</p>
      </div>
    </header>
    <div class="setup">
      <div class="side"><SchoolDay/><Records/></div>
      <PlanEditor/>
    </div>
  </div>
}

view SchoolDay() {
  live name =
    autosave(office.timetable.name, saves_early: not office.kept.is_sample, on.save: rename(value))

  <section class="panel">
    <h2>"The school day"</h2>
    <label>
      "School name"
      <input
        value={@name.text}
        on.input={@name.type(value)}
        on.change={@name.finish()}
        on.blur={@name.finish()}
      />
    </label>
    <label>
      "Periods in a day"
      <select value={office.timetable.period_count} on.change={set_period_count(value)}>
        for count in 1..=max_periods { <option value={count}>"{count}"</option> }
      </select>
    </label>
    <div class="bells">
      for period in office.timetable.periods() {
        <label>
          "Period {period} starts"
          <input
            type="time"
            value={office.timetable.bells.get(period)}
            on.change={set_bell(period, value)}
          />
        </label>
      }
    </div>
  </section>
}
