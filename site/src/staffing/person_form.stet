// The dialog for adding a member of staff, or changing their details.
import widgets/combobox { Option }
import widgets/dialog
import ../asking { SavingForm }
import ../office
import ../rules/name_search { search_by_name }
import ../rules/names { is_same_name, single_spaced }
import ../rules/school { Person, Role, School, ShownPerson, StaffId }
import ../rules/spellings { Spellings }
import ../timetable_edits

data Details { name: Text, role: Role, subjects: List<Text> }

// Adding the name of someone who has left brings them back, with their tally.
fn is_name_taken(timetable: School, name: Str, editing: ShownPerson?) -> Bool {
  holder = timetable.find(name) else return false
  who = editing else return not timetable.staff[holder].has_left

  // Someone can always keep their name, though older records may have it twice.
  not is_same_name(who.name, name)
}

fn set_details(edit person: Person, details: Details) {
  person.name = details.name
  person.role = details.role
  person.other_subjects = details.subjects
}

fn save(details: Details, editing: ShownPerson?) {
  if editing is some(who) {
    return timetable_edits.edit_person(who, "edited", it => set_details(edit it, details))
  }

  timetable_edits.edit_timetable(it => {
    id = it.find_or_hire(details.name)
    set_details(edit it.staff[id], details)
  })
}

fn as_options(names: [Text]) -> List<Option> {
  names.map(name => Option { value: name, label: name })
}

fn subjects_in(chosen: [Option]) -> List<Text> {
  var known = Spellings(office.timetable), subjects = Set<Text>()
  for option in chosen { subjects.add(known.of(option.value)) }

  subjects.keys().filter(subject => subject != "")
}

// `editing` is none for someone new. `on.save` is given the name that was saved.
pub view PersonForm(editing: StaffId?, person: Person, on.save: Text, on.close) {
  var who = editing.map(id => office.timetable.as_shown(id))
  var details = Details { name: person.name, role: person.role, subjects: person.other_subjects }
  var typed_subject = ""
  live name = single_spaced(@details.name)
  live is_taken = is_name_taken(office.timetable, @name, @who)
  live suggested = search_by_name(@typed_subject, office.timetable.subjects(), subject => subject)

  <dialog.AlertDialog aria-labelledby="person-title" on.close={on.close()}>
    <SavingForm
      on.save={
        save(Details { ..@details, name: @name }, @who)
        on.save(@name)
      }
    >
      <h2 id="person-title">{@who?.name else "A new member of staff"}</h2>
      <label>"Name" <input autofocus autocomplete="off" value={edit @details.name}/></label>
      if @is_taken {
        <p class="danger" role="alert">
          "Someone else has that name. Add an initial to tell them apart."
        </p>
      }
      <label>
        "Role"
        <select value={edit @details.role}>
          for role in Role.all { <option value={role.name}>{role.label}</option> }
        </select>
      </label>
      <div class="stack" style.gap="0.375rem">
        <label for="other-subjects">"Subjects they can teach, besides their own lessons"</label>
        <combobox.MultiSelect
          id="other-subjects"
          allows_custom={true}
          chosen={as_options(@details.subjects)}
          options={as_options(@suggested)}
          on.search={@typed_subject = value}
          on.change={@details.subjects = subjects_in(value)}
        />
      </div>
      <footer>
        <button type="button" on.click={on.close()}>"Cancel"</button>
        <button class="primary" disabled={@name.is_empty() or @is_taken}>"Save"</button>
      </footer>
    </SavingForm>
  </dialog.AlertDialog>
}
