// Backups, and the ways of clearing out what's saved.
import browser
import icons { Icon }
import json
import locale
import uploads
import widgets/toasts
import ../asking
import ../calendar
import ../office
import ../rules/book { Book }
import ../rules/school
import ../rules/tallies { term_of }
import ../saving

live term_start = term_of(calendar.today, office.kept.term_starts).start

fn download_backup() {
  Files.download(File([json.encode(office.kept)], "cover-book-{calendar.today}.json"))
}

action restore(file: File) {
  skip if running

  text = await Files.read_text(file) else ""
  backup = json.try_decode<Book>(text)
    else return toasts.show("That isn't a backup from this page.", kind: :error)
  await ask_to_replace(backup, "Restore the backup of {backup.timetable.name}?")
}

fn ask_to_replace(replacement: Book, question: Str) {
  detail = "This replaces the timetable, the cover and the tallies that are here now."
  if await asking.confirm(question, "Replace them", detail: detail) {
    saving.replace_book(replacement)
  }
}

action forget_earlier_terms() {
  skip if running

  start = copy (@term_start else return)
  question = "Erase the absences and cover from before {locale.date(start)}?"
  if await asking.confirm(question, "Erase them") {
    saving.edit_book(it => it.forget_days_before(start))
  }
}

pub view Records() {
  <section class="panel">
    <h2>"Your records"</h2>
    <p class="muted">
      "Everything is saved in this browser and nowhere else, so download a backup now and then."
    </p>
    <div class="row">
      <button on.click={download_backup()}><Icon name={icons.download}/>"Back up"</button>
      <RestoreButton/>
    </div>
    <div class="row">
      <button disabled={@term_start is none} on.click={forget_earlier_terms()}>
        "Erase earlier terms"
      </button>
      <StartAfreshButton/>
    </div>
  </section>
}

pub view RestoreButton() {
  <uploads.FileButton
    accept=".json"
    multiple={false}
    on.files={for file in value { restore(file) }}
  >
    <Icon name={icons.upload}/>"Restore"
  </uploads.FileButton>
}

pub view StartAfreshButton() {
  <button
    on.click={await ask_to_replace(Book(school.empty()), "Start again with an empty school?")}
  >
    "Start afresh"
  </button>
}
