// Saves a text field while the cursor is still in it. Each save writes the whole book and is a step
// for Undo, so it waits for a pause in the typing.
import ./calendar

const pause = 2s

// Show `text` in the field, and call `type` on its input, and `finish` on its change and its blur.
// Turn `saves_early` off if a save asks a question, and then only `finish` saves.
pub helper autosave(saved: Text, saves_early: Bool = true, on.save: Text) {
  var draft: Text? = none
  pub live text = @draft else saved

  fn save() {
    if @draft is some(draft) and draft != saved { on.save(copy draft) }
  }

  // A key that turns the page makes no draft, which would be saved once the key was let go.
  pub fn type(typed: Text) {
    if not calendar.is_turning { @draft = typed }
  }

  pub fn finish() {
    save()
    @draft = none
  }

  task save_after_a_pause {
    run while saves_early and @draft is not none
    restart on @draft

    await sleep(pause)
    save()
  }

  task save_on_leaving {
    run while saves_early and @draft is not none

    await Window.wait_for(["pagehide"])
    finish()
  }
}
