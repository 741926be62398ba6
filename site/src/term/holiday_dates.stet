// The part of Term dates in which holidays are listed, added and removed.
import icons { Icon }
import locale
import time { Date }
import ../asking { SavingForm }
import ../office
import ../rules/holidays { Holiday }
import ../saving

fn title_of(holiday: Holiday) -> Text {
  first = locale.date(holiday.first, :full)
  if holiday.last == holiday.first {
    first
  } else {
    "{first} to {locale.date(holiday.last, :full)}"
  }
}

pub view HolidayDates() {
  var first_day: Date? = none
  var last_day: Date? = none
  var refusal: Text? = none

  fn add() {
    (some(first), some(last)) = (@first_day, @last_day) else return
    holiday = Holiday(first, last) catch refused {
      @refusal = refused.reason()
      return
    }

    _ = saving.edit_book(it => it.holidays.add(holiday))
    (@first_day, @last_day) = (none, none)
  }

  <SavingForm aria-label="Holidays" on.save={add()} on.input={@refusal = none}>
    <h3>"Holidays"</h3>
    <p class="muted">"Holidays and training days are skipped, as weekends are."</p>
    <ul class="list holidays">
      for holiday in office.holidays.keys().sorted_by(it => (it.first, it.last)) key holiday {
        <HolidayRow holiday={holiday}/>
      }
    </ul>
    if @refusal is some(reason) { <p class="alert danger" role="alert">{reason}</p> }
    <div class="row">
      <label>"First day of a holiday" <input type="date" required value={edit @first_day}/></label>
      <label>"Last day of the holiday" <input type="date" required value={edit @last_day}/></label>
      <button>"Add this holiday"</button>
    </div>
  </SavingForm>
}

view HolidayRow(holiday: Holiday) {
  live set_aside = office.kept.cover_set_aside(holiday)

  <li>
    <div>
      {title_of(holiday)}
      if @set_aside > 0 {
        <small class="set-aside" role="status">
          "The cover for {@set_aside.with_noun("lesson", "lessons")} is set aside, and isn't in the tallies. Removing the holiday brings it back."
        </small>
      }
    </div>
    <button
      type="button"
      class="ghost icon"
      aria-label="Remove the holiday of {title_of(holiday)}"
      on.click={_ = saving.edit_book(it => it.holidays.swap_remove(holiday))}
    >
      <Icon name={icons.x}/>
    </button>
  </li>
}
