// Forms and questions that save. When a key turns the page to a new day, saving.stet refuses its
// edit, but a plain form would still close and lose what was entered. These stay open instead.
import widgets/dialog
import ./calendar

// Use this for every form that saves. Its handler then needs no check of `calendar.is_turning`.
pub view SavingForm(children: view(), on.save, ...form) {
  <form on.submit={if not calendar.is_turning { on.save() }} ...>
    children()
  </form>
}

// Asks before something is removed or erased.
pub fn confirm(question: Str, accept: Str, detail: Str = "") -> Bool {
  loop {
    is_yes = await dialog.confirm(question, detail: detail, accept: accept, is_destructive: true)
    if not (is_yes and calendar.is_turning) { return is_yes }
  }
}
