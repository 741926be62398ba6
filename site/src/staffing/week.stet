// One person's week, with a button for each slot.
import icons { Icon }
import ../office
import ../rules/school { Slot, StaffId }
import ../rules/school_days { weekday_name, weekdays }
import ./duty_form { DutyForm, kind_of }

pub view Week(id: StaffId) {
  var editing: Slot? = none

  <div class="week">
    for weekday in weekdays {
      <section style.grid-row-end="span {office.timetable.period_count + 1}">
        <h3 class="eyebrow">{weekday_name(weekday)}</h3>
        for period in office.timetable.periods() {
          slot = Slot { weekday, period }
          <SlotButton id={id} slot={slot} on.open={@editing = slot}/>
        }
      </section>
    }
  </div>
  if @editing is some(slot) {
    <DutyForm id={id} slot={slot} on.close={@editing = none}/>
  }
}

view SlotButton(id: StaffId, slot: Slot, on.open) {
  duty = office.timetable.duty(id, slot)
  kind = kind_of(duty)
  title = duty.lesson()?.title() else "{kind.label}"

  <button
    class="plain slot slot-{kind.name}"
    aria-label="{weekday_name(slot.weekday)} period {slot.period}: {title}"
    on.click={on.open()}
  >
    <small>
      "P{slot.period}"
      if duty is :teaching(lesson) { " · {lesson.room}" }
    </small>
    <span>
      if duty is :planning { <Icon name={icons.lock}/> } {title}
    </span>
  </button>
}
