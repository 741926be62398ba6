// Everything that has a key. One list feeds the shortcuts, the palette and the help sheet.
import widgets/combobox
import widgets/dialog
import widgets/shortcuts { Command, Keys }
import ./ahead/days_ahead
import ./calendar
import ./morning/picking
import ./office
import ./rules/names { name_contains }
import ./rules/school { StaffId }
import ./rules/school_days { next_school_day, previous_school_day }
import ./saving
import ./screens { Screen }

type Action =
  | find_absentee
  | move_lesson(step: Int)
  | leave_field
  | find_cover
  | assign(index: Int)
  | say_not_free(StaffId)
  | reopen
  | keep_on
  | fill
  | move_day(step: Int)
  | go_to(Screen)
  | previous_day
  | next_day
  | undo
  | redo
  | show(Overlay)

type Overlay = help | palette

var listener = shortcuts.Listener()
var overlay: Overlay? = none

live available = morning_commands() + day_commands() + screen_commands() + general_commands()

fn command(id: Action, keys: Keys, label: Str) -> Command<Action> { Command { id, keys, label } }

fn morning_commands() -> List<Command<Action>> {
  if screens.showing != :morning or office.sheet.is_filed { return [] }
  var listed: List<Command<Action>> = [
    command(:find_absentee, "a", "Tick someone absent, or a class away (11A 5-6)"),
    command(:move_lesson(1), "down", "Next lesson"),
    command(:move_lesson(-1), "up", "Previous lesson"),
    command(:find_cover, "c", "Choose cover by name"),
    command(:leave_field, "escape", "Back to the lessons"),
    command(:reopen, "r", "Reopen this lesson"),
    command(:keep_on, "k", "Keep on this lesson's cover"),
    command(:fill, "f", "Fill the open lessons"),
  ]
  for index, offer in picking.offered {
    keys = if index < picking.numbered_offers { "{index + 1}" } else { "" }
    listed.push(command(:assign(index), keys, "Assign {offer.name}"))
  }

  listed
}

// The palette runs the first command that has the typed text in it. So a person goes later for each
// other name that's inside their own, or no text would reach Dan Lee while Jordan Lee is above him.
// If Dan Lee isn't free he's still listed, so that his name doesn't assign Jordan Lee.
fn palette_commands() -> List<Command<Action>> {
  assignable = @available.filter(listed => listed.id is :assign(_))
  var commands = copy @available, names = picking.offered.map(offer => offer.name)
  for id in picking.not_free {
    name = office.timetable.name_of(id)
    if not assignable.any(listed => name_contains(listed.label, name)) { continue }
    commands.push(command(:say_not_free(id), "", "Assign {name} (not free)"))
    names.push(name)
  }

  commands.sorted_by(listed => if listed.id is (:assign(_) | :say_not_free(_)) {
    names.count(name => name_contains(listed.label, name)) - 1
  } else {
    0
  })
}

// The day only changes where it can be seen.
fn day_commands() -> List<Command<Action>> {
  if screens.showing == :ahead {
    return [command(:move_day(1), "down", "Next day"), command(:move_day(-1), "up", "Previous day")]
  }

  if screens.showing is not (:morning | :papers) { return [] }
  [
    command(:previous_day, "[", "Go to the day before"),
    command(:next_day, "]", "Go to the day after"),
  ]
}

fn screen_commands() -> List<Command<Action>> {
  Screen.all.map(screen => command(:go_to(screen), "{screen.keys}", "Go to {screen.title}"))
}

fn general_commands() -> List<Command<Action>> {
  [
    command(:undo, "mod+z", "Undo the last change"),
    command(:redo, "mod+shift+z", "Redo it"),
    command(:show(:palette), "mod+k", "Find a command"),
    command(:show(:help), "?", "Show the keys"),
  ]
}

fn perform(chosen: Action) {
  match chosen {
    :find_absentee => Window.focus("register-search")
    :move_lesson(step) => picking.move_by(step)
    :leave_field => picking.focus_selected()
    :find_cover => Window.focus("cover-search")
    :assign(index) => {
      picking.assign_numbered(index)
      picking.focus_selected()
    }
    :say_not_free(id) => picking.say_not_free(id)
    :reopen => picking.reopen()
    :keep_on => picking.keep_on()
    :fill => picking.fill_the_rest()
    :move_day(step) => days_ahead.move_by(step)
    :go_to(screen) => screens.show(screen)
    :previous_day => office.open_day(previous_school_day(office.date, office.holidays))
    :next_day => office.open_day(next_school_day(office.date, office.holidays))
    :undo => picking.undo()
    :redo => saving.redo_edit()
    :show(wanted) => @overlay = wanted
  }
}

// A key that's held down only repeats a move, so that it can't assign the whole day.
pub fn press(key: KeyEvent) {
  chosen = @listener.press(key, @available) else return

  // This key is opening the new day, so it doesn't step off it.
  if calendar.is_turning and chosen is (:previous_day | :next_day) { return }
  if not key.repeat or chosen is (:move_lesson(_) | :move_day(_)) { perform(chosen) }
}

// A search field keeps Ctrl+Z for its own text, but once it's empty that means the sheet's Undo.
pub fn press_in_empty_field(key: KeyEvent) {
  if shortcuts.keys_of(key) is some("mod+z" | "mod+shift+z") {
    press(KeyEvent { ..key, in_text_field: false })
  }
}

pub fn show_help() { @overlay = :help }

// The palette in widgets/shortcuts would find no name that's typed with two spaces.
view Palette() {
  var typed = ""
  live commands = palette_commands()

  <dialog.Dialog class="palette" aria-label="Commands" on.close={@overlay = none}>
    <combobox.Combobox
      autofocus
      aria-label="Commands"
      popup_label="Commands"
      placeholder="Search commands"
      mode={:always_open}
      text={@typed}
      options={@commands.filter(listed => name_contains(listed.label, @typed))}
      on.input={@typed = value}
      on.pick={
        // A key that turns the page runs no command, so the palette stays open for the next Enter.
        if calendar.is_turning { return }
        @overlay = none
        perform(value.id)
      }
    >
      view row(listed) {
        {listed.label}
        if listed.keys != "" { " " <shortcuts.KeyCaps keys={listed.keys}/> }
      }
    </combobox.Combobox>
  </dialog.Dialog>
}

pub view Overlays() {
  match @overlay {
    some(:palette) => <Palette/>
    some(:help) => <dialog.Dialog aria-label="Keys" on.close={@overlay = none}>
      <header class="row">
        <h2>"Keys"</h2>
        <button class="end" on.click={@overlay = none}>"Close"</button>
      </header>
      <shortcuts.Sheet commands={@available}/>
    </dialog.Dialog>
    none => {}
  }
}
