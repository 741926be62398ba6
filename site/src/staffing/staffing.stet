// The screen for looking at the stored timetable, and changing it.
import widgets/tabs
import ../office
import ../rules/school { StaffId }
import ./week { Week }

var chosen: StaffId? = none

live staff = office.timetable.current_staff()
live selected = if @chosen is some(id) and @staff.has(id) { id } else { @staff.first() }

pub view Staffing() {
  <div class="screen">
    <header class="screen-head">
      <div>
        <h1>"Timetable"</h1>
        <p>"Choose a period to change it. Planning time is protected from cover."</p>
      </div>
    </header>
    if @selected is some(id) {
      <div class="staffing">
        <div class="panel no-print"><StaffList id={id}/></div>
        <tabs.Panel id="staff" class="panel"><PersonCard key={id} id={id}/></tabs.Panel>
      </div>
    }
  </div>
}

view StaffList(id: StaffId) {
  <tabs.Tabs
    id="staff"
    aria-label="Staff"
    is_vertical={true}
    items={@staff}
    selected={id}
    on.select={@chosen = value}
  >
    view label(listed) {
      {office.timetable.name_of(listed)}
      if office.timetable.staff.get(listed)?.role == :substitute {
        <span class="badge" aria-hidden="true">"Sub"</span>
      }
    }
  </tabs.Tabs>
}

view PersonCard(id: StaffId) {
  person = office.timetable.staff.get(id) else return

  <header class="screen-head">
    <div>
      <h2>{person.name}</h2>
      <p id="about">{(["{person.role.label}"] + person.subjects()).join(" · ")}</p>
    </div>
  </header>
  <Week id={id}/>
}
