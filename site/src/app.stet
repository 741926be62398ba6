import icons { Icon }
import site
import widgets/dialog
import widgets/tabs
import widgets/toasts
import widgets/tooltips
import ./ahead/days_ahead { DaysAhead }
import ./calendar
import ./commands
import ./filed_day { FiledDay }
import ./morning/morning { Morning }
import ./morning/picking
import ./office
import ./papers/papers { Papers }
import ./saving
import ./screens { Screen }
import ./setup/setup { Setup }
import ./staffing/importing { ImportDialog }
import ./staffing/staffing { Staffing }
import ./stopped { Stopped }
import ./term/term_tallies { TermTallies }
import ./today_question { TodayQuestion }

const config = site.Config { base: "./" }

view Page() {
  // Space presses a button as it comes up. The page has finished turning by then, so it would save.
  <div
    class="app"
    on.keydown={if not saving.is_unreadable { commands.press(event) }}
    on.keyup={if calendar.is_turning { event.prevent_default() }}
  >
    if saving.is_unreadable { <Stopped/> } else { <Running/> }
    <dialog.ConfirmDialog/>
    <toasts.ToastList/>
    <tooltips.Tooltips/>
  </div>
}

view Running() {
  <header class="bar no-print">
    <div class="masthead">
      <Icon name={icons.sunrise}/>
      <b>"Morning Cover Sheet"</b>
      <span>{office.timetable.name}</span>
      <SampleNote/>
    </div>
    <tabs.Tabs
      id="screens"
      aria-label="Screens"
      items={Screen.all}
      selected={screens.showing}
      on.select={screens.show(value)}
    >
      view label(screen) { {screen.title} }
    </tabs.Tabs>
    <Tools/>
  </header>
  if saving.has_failed {
    <p class="alert danger storage-warning no-print" role="alert">
      "Changes aren't being saved. Back up on the School screen before you close this page, and erase earlier terms to make room."
    </p>
  }
  <main><tabs.Panel id="screens"><CurrentScreen/></tabs.Panel></main>
  <commands.Overlays/>
  <TodayQuestion/>
}

view CurrentScreen() {
  match screens.showing {
    :morning | :papers if office.sheet.is_filed => <FiledDay/>
    :morning => <Morning/>
    :papers => <Papers/>
    :ahead => <DaysAhead/>
    :tallies => <TermTallies/>
    :timetable => <Staffing/>
    :school => <Setup/>
  }
}

view SampleNote() {
  var is_importing = false

  if office.kept.is_sample {
    <button class="small sample" on.click={@is_importing = true}>"Sample: use your own"</button>
  }
  if @is_importing { <ImportDialog on.close={@is_importing = false}/> }
}

view Tools() {
  <div class="tools">
    <button
      class="ghost icon"
      aria-label="Undo"
      data-tip="Undo"
      disabled={not saving.can_undo}
      on.click={picking.undo()}
    >
      <Icon name={icons.undo_2}/>
    </button>
    <button
      class="ghost icon"
      aria-label="Redo"
      data-tip="Redo"
      disabled={not saving.can_redo}
      on.click={saving.redo_edit()}
    >
      <Icon name={icons.redo_2}/>
    </button>
    <button
      class="ghost icon wide-only"
      aria-label="Keyboard help"
      data-tip="Keyboard help"
      on.click={commands.show_help()}
    >
      <Icon name={icons.keyboard}/>
    </button>
  </div>
}
