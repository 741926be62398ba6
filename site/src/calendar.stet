// Which day it is, which day the secretary has asked for, and how the page turns to a new one. An
// office computer is left on overnight, and the morning's absences mustn't go on yesterday.
import locale
import time { Date }

pub var today = date_now()

// It may be at a weekend or in a holiday. `office.date` is the school day that's opened for it.
pub var wanted_day = date_now()

// A key that turns the page to a new day is down. It was meant for the day before, so nothing is
// saved until it's let go. saving.stet sees to that, and asking.stet keeps forms and questions
// open. Other code checks this only if the key would still do some harm that isn't a save, such as
// clearing a search, and then it says what.
pub var is_turning = false

pub fn want(day: Date) { @wanted_day = day }

fn date_now() -> Date { locale.local_date(Clock.now()) else time.date(Clock.now()) }

fn is_due_to_turn() -> Bool { date_now() != @today }

fn turn_if_due() {
  if not is_due_to_turn() { return }
  @today = date_now()
  @wanted_day = @today
}

task watch_the_clock {
  loop {
    await sleep(30s)
    turn_if_due()
  }
}

// Timers stop while a computer sleeps, so someone may get to the page before the next one does. A
// click can simply go on the new day, since the page has turned by the time that it's let go.
task watch_for_waking {
  loop {
    await Window.wait_for(["focus", "pointerdown"])
    turn_if_due()
  }
}

// This hears a key before any handler does, even in a dialog. If it's Ctrl that turns the page, the
// Z that follows is part of the same press.
task watch_for_the_first_key {
  loop {
    is_key = await Window.wait_for_input(false)
    if not (is_key and is_due_to_turn()) { continue }
    @is_turning = true
    turn_after_its_handlers()
    await Window.wait_for(["keyup", "pointerdown", "blur"])
    turn_if_due()
    @is_turning = false
  }
}

// A key that goes down in a dialog never reaches the window, so that one turns the page as it ends.
action turn_after_its_handlers() {
  restart if running

  await Window.wait_for(["keydown"])
  turn_if_due()
}
