// The question that a timetable edit asks before it takes off any of today's cover.
import widgets/dialog
import ./timetable_edits

pub view TodayQuestion() {
  count = timetable_edits.lessons_at_stake else return

  <dialog.AlertDialog
    aria-labelledby="today-title"
    on.close={timetable_edits.settle_held_edit(none)}
  >
    <form>
      <h2 id="today-title">
        "This takes off today's cover for {count.with_noun("lesson", "lessons")}"
      </h2>
      <p>
        "If it hasn't been given yet, choose " <b>"Reopen"</b> ", and it comes out of the tallies."
      </p>
      <p>
        "If it has, choose " <b>"Today is over"</b>
        ". Today is filed and all its cover counts, but it can't then be edited."
      </p>
      <footer>
        <button type="button" autofocus on.click={timetable_edits.settle_held_edit(none)}>
          "Cancel"
        </button>
        <button type="button" on.click={timetable_edits.settle_held_edit(:reopen)}>"Reopen"</button>
        <button type="button" on.click={timetable_edits.settle_held_edit(:today_is_over)}>
          "Today is over"
        </button>
      </footer>
    </form>
  </dialog.AlertDialog>
}
