// The dialog in which the first day of each term is entered, and the holidays.
import icons { Icon }
import locale
import time { Date }
import widgets/dialog
import ../asking { SavingForm }
import ../calendar
import ../office
import ../saving
import ./holiday_dates { HolidayDates }

fn set_term_start(date: Date, is_start: Bool) {
  _ = saving.edit_book(it => if is_start {
    it.term_starts.add(date)
  } else {
    it.term_starts.swap_remove(date)
  })
}

pub view TermDates(on.close) {
  var typed: Date? = calendar.today

  <dialog.Dialog aria-label="Term dates" on.close={on.close()}>
    <header class="row">
      <h2>"Term dates"</h2>
      <button class="end" on.click={on.close()}>"Close"</button>
    </header>
    <div class="parts">
      <SavingForm on.save={set_term_start(copy (@typed else return), true)}>
        <p class="muted">
          "Tallies start from zero on the first day of each term. Changing these dates erases no cover."
        </p>
        <ul class="list">
          for start in office.kept.term_starts.keys().sorted() key start {
            <li>
              <div>{locale.date(start, :full)}</div>
              <button
                type="button"
                class="ghost icon"
                aria-label="Remove {locale.date(start)}"
                on.click={set_term_start(start, false)}
              >
                <Icon name={icons.x}/>
              </button>
            </li>
          }
        </ul>
        <div class="row">
          <label>
            "First day of a term" <input type="date" required autofocus value={edit @typed}/>
          </label>
          <button>"Add this term"</button>
        </div>
      </SavingForm>
      <HolidayDates/>
    </div>
  </dialog.Dialog>
}
