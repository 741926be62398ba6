// The dialog for changing what someone does in one slot of their week.
import widgets/combobox
import widgets/dialog
import ../asking { SavingForm }
import ../office
import ../rules/names { name_contains, single_spaced }
import ../rules/school { Duty, School, ShownPerson, Slot, StaffId }
import ../rules/school_days { weekday_name }
import ../rules/spellings { Spellings, split_names }
import ../timetable_edits

pub table Kind | label: Str {
  teaching     | "Lesson"
  free         | "Free"
  planning     | "Planning"
  off          | "Not in"
}

pub table kind_of(duty: Duty) -> Kind {
  :teaching(_) => :teaching
  :free        => :free
  :planning    => :planning
  :off         => :off
}

data Entered {
  kind: Kind,
  classes: Text = "",
  subject: Text = "",
  room: Text = "",
  is_all_day: Bool = false,
}

// A new lesson starts with the subject and the room that they usually have.
fn first_entry(timetable: School, id: StaffId, slot: Slot) -> Entered {
  (person, duty) = (timetable.staff[id], timetable.duty(id, slot))
  if duty is :teaching(lesson) {
    Entered {
      kind: :teaching,
      classes: lesson.class_names(),
      subject: lesson.subject,
      room: lesson.room,
    }
  } else {
    Entered {
      kind: kind_of(duty),
      subject: person.subjects().first() else "",
      room: person.usual_room() else "",
    }
  }
}

fn Entered.is_complete(self) -> Bool {
  @kind != :teaching
    or not (split_names(@classes).is_empty()
      or single_spaced(@subject) == ""
      or single_spaced(@room) == "")
}

fn Entered.duty(self, timetable: School) -> Duty {
  var known = Spellings(timetable)
  match @kind {
    :teaching => :teaching(known.lesson(split_names(@classes), @subject, @room))
    :free => :free
    :planning => :planning
    :off => :off
  }
}

fn save(entered: Entered, who: ShownPerson, slot: Slot) {
  duty = entered.duty(office.timetable)
  periods = office.timetable.periods()
    .filter(period => period == slot.period or (entered.is_all_day and entered.kind != :teaching))
  timetable_edits.edit_person(
    who,
    "edited",
    it => for period in periods { it.set_duty(Slot { ..slot, period }, duty) },
  )
}

pub view DutyForm(id: StaffId, slot: Slot, on.close) {
  var who = office.timetable.as_shown(id)
  var entered = first_entry(office.timetable, id, slot)

  <dialog.AlertDialog aria-labelledby="duty-title" on.close={on.close()}>
    <SavingForm
      on.save={
        save(@entered, @who, slot)
        on.close()
      }
    >
      <h2 id="duty-title">"{@who.name}, {weekday_name(slot.weekday)} period {slot.period}"</h2>
      <div class="segmented" role="group" aria-label="What they do">
        for kind in Kind.all {
          <button
            type="button"
            aria-pressed={kind == @entered.kind}
            on.click={@entered.kind = kind}
          >
            {kind.label}
          </button>
        }
      </div>
      if @entered.kind == :teaching {
        <NameField
          label="Class"
          text={edit @entered.classes}
          known={office.timetable.classes()}
          placeholder="7A, or 7A + 7B"
        />
        <NameField
          label="Subject"
          text={edit @entered.subject}
          known={office.timetable.subjects()}
        />
        <NameField label="Room" text={edit @entered.room} known={office.timetable.rooms()}/>
      } else {
        <p class="muted">
          if @entered.kind == :free {
            "They can be asked to cover."
          } else {
            "They are never offered for cover."
          }
        </p>
        <label>
          <input type="checkbox" checked={edit @entered.is_all_day}/>
          "All of {weekday_name(slot.weekday)}"
        </label>
      }
      <footer>
        <button type="button" on.click={on.close()}>"Cancel"</button>
        <button class="primary" disabled={not @entered.is_complete()}>"Save"</button>
      </footer>
    </SavingForm>
  </dialog.AlertDialog>
}

view NameField(label: Str, edit text: Text, known: [Text], placeholder: Str = "") {
  live suggested = known.filter(name => name_contains(name, @text) and name != @text)

  <label>
    {label}
    <combobox.Combobox
      aria-label={label}
      placeholder={placeholder}
      text={@text}
      options={@suggested}
      no_options=""
      on.input={@text = value}
      on.pick={@text = value}
    >
      view row(name) { {name} }
    </combobox.Combobox>
  </label>
}
