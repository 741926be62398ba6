// The screen for looking at the stored timetable, and changing it.
import icons { Icon }
import widgets/tabs
import ../asking
import ../office
import ../rules/school { Person, StaffId }
import ../timetable_edits
import ./importing { ImportDialog, export_timetable }
import ./person_form { PersonForm }
import ./week { Week }

var chosen: StaffId? = none

live staff = office.timetable.current_staff()
live selected = if @chosen is some(id) and @staff.has(id) { id } else { @staff.first() }

action remove(id: StaffId) {
  skip if running

  who = office.timetable.as_shown(id)
  detail = "Their lessons leave the timetable. The cover that they gave before today still counts."
  if await asking.confirm("Has {who.name} left?", "Remove {who.name}", detail: detail) {
    timetable_edits.edit_person(who, "removed", it => it.has_left = true)
  }
}

pub view Staffing() {
  var is_adding = false
  var is_importing = false

  <div class="screen">
    <header class="screen-head">
      <div>
        <h1>"Timetable"</h1>
        <p>"Choose a period to change it. Planning time is protected from cover."</p>
      </div>
      <div class="row no-print">
        <button on.click={export_timetable()}><Icon name={icons.download}/>"Export"</button>
        <button on.click={@is_importing = true}><Icon name={icons.upload}/>"Import"</button>
        <button class="primary" on.click={@is_adding = true}>
          <Icon name={icons.user_plus}/>"Add a person"
        </button>
      </div>
    </header>
    if @is_importing { <ImportDialog on.close={@is_importing = false}/> }
    if @is_adding {
      <PersonForm
        editing={none}
        person={Person { name: "", role: :substitute }}
        on.close={@is_adding = false}
        on.save={
          @chosen = office.timetable.find(value)
          @is_adding = false
        }
      />
    }
    if @staff.is_empty() {
      <p class="panel empty">
        "There are no staff yet. Import your timetable, or add people one at a time."
      </p>
    }
    if @selected is some(id) {
      <div class="staffing">
        <div class="panel no-print"><StaffList id={id}/></div>
        <tabs.Panel id="staff" class="panel"><PersonCard key={id} id={id}/></tabs.Panel>
      </div>
    }
  </div>
}

view StaffList(id: StaffId) {
  <tabs.Tabs
    id="staff"
    aria-label="Staff"
    is_vertical={true}
    items={@staff}
    selected={id}
    on.select={@chosen = value}
  >
    view label(listed) {
      {office.timetable.name_of(listed)}
      if office.timetable.staff.get(listed)?.role == :substitute {
        <span class="badge" aria-hidden="true">"Sub"</span>
      }
    }
  </tabs.Tabs>
}

view PersonCard(id: StaffId) {
  var is_editing = false

  person = office.timetable.staff.get(id) else return

  <header class="screen-head">
    <div>
      <h2>{person.name}</h2>
      <p id="about">{(["{person.role.label}"] + person.subjects()).join(" · ")}</p>
    </div>
    <div class="row no-print">
      <button class="ghost" on.click={@is_editing = true}>
        <Icon name={icons.pencil}/>"Edit details"
      </button>
      <button class="ghost" on.click={remove(id)}><Icon name={icons.user_minus}/>"Remove"</button>
    </div>
  </header>
  <Week id={id}/>
  if @is_editing {
    <PersonForm
      editing={id}
      person={person}
      on.save={@is_editing = false}
      on.close={@is_editing = false}
    />
  }
}
