// The dialog for taking in a timetable file. It says what the file would do before it's used.
import browser
import uploads
import widgets/dialog
import widgets/toasts
import ../asking { SavingForm }
import ../calendar
import ../office
import ../rules/book { Book }
import ../rules/school { School }
import ../rules/timetable_file { read_timetable, write_timetable }
import ../saving
import ../timetable_edits

const example = """
  Teacher,Day,Period,Class,Subject,Room
  Amara Okafor,Mon,1,9A,Maths,M1
  Amara Okafor,Mon,2,,Planning,
  Kofi Asante,Mon,1,7A + 7B,PE,Gym
  Kofi Asante,Fri,6,,Not in,
  """

type Preview = no_file | refused(reason: Text) | ready(School)

// Nothing of the sample school is carried over into a real one.
live current = if office.kept.is_sample { school.empty() } else { office.timetable }

fn preview_of(text: Str) -> Preview {
  :ready(read_timetable(text, @current) catch problem { return :refused(problem.message) })
}

fn adopt(imported: School) {
  confirmation = "The timetable is in. Bell times and the site plan are on the School screen."
  if office.kept.is_sample {
    if saving.edit_book(it => it = Book(imported)) is not none { toasts.show(confirmation) }
  } else {
    timetable_edits.edit_timetable(it => it = copy imported, confirmation: confirmation)
  }
}

pub fn export_timetable() {
  // Without the byte-order mark, Excel garbles accents.
  Files.download(File(["\u{feff}", write_timetable(office.timetable)], "timetable.csv"))
}

pub view ImportDialog(on.close) {
  var file_name: Text? = none
  var contents: Text? = none
  live preview: Preview = match (@file_name, @contents) {
    (none, _) => :no_file
    (_, none) => :refused("It isn't UTF-8 text. Save it from the spreadsheet as “CSV UTF-8”.")
    (_, some(text)) => preview_of(text)
  }

  action open_file(files: List<File>) {
    restart if running

    file = files.first() else return
    @contents = await Files.read_text(file)
    @file_name = Files.name(file)
  }

  <dialog.Dialog aria-labelledby="import-title" on.close={on.close()}>
    <SavingForm
      on.save={
        if @preview is :ready(imported) { adopt(copy imported) }
        on.close()
      }
    >
      <h2 id="import-title">"Import your timetable"</h2>
      <p>
        "Save it as a CSV file like this one. A period with no row is free. The file stays on this computer."
      </p>
      <pre>{example}</pre>
      <uploads.DropZone class="empty" on.files={open_file(value)}>
        <p>{@file_name else "Drop the file here, or"}</p>
        <uploads.FileButton accept=".csv,.tsv,.txt" multiple={false} on.files={open_file(value)}>
          "Choose a file"
        </uploads.FileButton>
      </uploads.DropZone>
      match @preview {
        :no_file => {}
        :refused(reason) => <p class="alert danger" role="alert">{reason}</p>
        :ready(imported) => <p class="alert success" role="alert">
          "{summary(imported)} {losses(imported)}"
        </p>
      }
      <footer>
        <button type="button" on.click={on.close()}>"Cancel"</button>
        <button class="primary" disabled={@preview is not :ready(_)}>"Use this timetable"</button>
      </footer>
    </SavingForm>
  </dialog.Dialog>
}

fn summary(imported: School) -> Text {
  people = imported.current_staff().size.with_noun("person", "people")
  "That makes {people} and {imported.classes().size.with_noun("class", "classes")}."
}

fn losses(imported: School) -> Text {
  if office.kept.is_sample { return "The sample school and its cover will be erased." }
  var after = copy office.kept, sentences = List<Text>()
  after.revise(imported, calendar.today, :reopen)
  lost = office.kept.cover_count() - after.cover_count()
  if lost > 0 {
    lessons = lost.with_noun("lesson", "lessons")
    sentences.push("The cover for {lessons} from today on will be taken off.")
  }

  leavers = @current.current_staff().filter(id => imported.staff[id].has_left)
  if not leavers.is_empty() {
    names = leavers.map(id => imported.name_of(id)).join(", ")
    sentences.push("These teachers aren't in it, and will be removed: {names}.")
  }

  if sentences.is_empty() { "Tallies are kept." } else { sentences.join(" ") }
}
