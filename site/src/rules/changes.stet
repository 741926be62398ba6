// The things that the secretary can do to a day's sheet, and what each of them does to its cover.
import ./away { When }
import ./day { Day, Session }
import ./facts {
  has_no_clash, is_absent, is_away, is_free, is_left_alone, is_sound, only_its_period_matters,
}
import ./school { Period, School, StaffId }

pub type Change =
  | mark_absent(StaffId, When)
  | mark_present(StaffId, When)
  | send_away(class: Text, When)
  | bring_back(class: Text, When)
  | assign(Session, StaffId)
  | reopen(Session)
  | set_work(Session, Text)

// A tick or an untick reaches just its own name and periods, and no other change moves any tick.
pub spec fn has_the_right_ticks(before: Day, change: Change, after: Day) -> Bool {
  are_staff_right = every id: StaffId {
    every period: Period {
      is_absent(after.absent, id, period) == match change {
        :mark_absent(who, when) if who == id and when.includes(period) => true
        :mark_present(who, when) if who == id and when.includes(period) => false
        else => is_absent(before.absent, id, period)
      }
    }
  }

  are_classes_right = every class: Text {
    every period: Period {
      is_away(after.trips, class, period) == match change {
        :send_away(which, when) if which == class and when.includes(period) => true
        :bring_back(which, when) if which == class and when.includes(period) => false
        else => is_away(before.trips, class, period)
      }
    }
  }

  are_staff_right and are_classes_right
}

// The cover that a lesson had, as long as it's still needed and that person is still free.
pub spec fn if_it_fits(
  timetable: School,
  sheet: Day,
  session: Session,
  held_by: StaffId?,
) -> StaffId? {
  id = held_by else return none
  fits = is_left_alone(timetable, sheet, session) and is_free(timetable, sheet, id, session.period)
  if fits { id } else { none }
}

// Who has a lesson once a change has been made. It reads just the ticks of `after`.
pub spec fn cover_after(
  timetable: School,
  before: Day,
  change: Change,
  after: Day,
  session: Session,
) -> StaffId? {
  held_by = before.covers.get(session)
  match change {
    :assign(chosen, id) if chosen == session => id
    :reopen(chosen) if chosen == session => none
    :mark_absent(id, _) if held_by == id => none
    :mark_present(_, when) | :send_away(_, when) | :bring_back(_, when)
      if when.includes(session.period) => if_it_fits(timetable, after, session, held_by)
    else => held_by
  }
}

// The work that's set stays with its lesson, whatever happens to the cover.
pub spec fn work_after(before: Day, change: Change, session: Session) -> Text? {
  if change is :set_work(chosen, work) and chosen == session {
    work
  } else {
    before.work_set.get(session)
  }
}

// Drops the cover that's no longer needed, or can no longer be given, and keeps the rest.
pub fn settle(edit sheet: Day, timetable: School) {
  claim identical(sheet, Day { ..old sheet, covers: sheet.covers })
  claim if has_no_clash(old sheet.covers) { is_sound(sheet, timetable) }
  claim every session: Session {
    sheet.covers.get(session)
      == if_it_fits(timetable, sheet, session, (old sheet).covers.get(session))
  }

  sheet.covers = sheet.covers.filter((session, id) => sheet.cover_fits(timetable, session, id))
}

// Returns false, and changes nothing, for an assignment that the rules don't allow. The promises to
// the secretary are on `Book.apply`. These claims are the steps that it's proved from.
pub fn apply(edit sheet: Day, timetable: School, change: Change) -> Bool {
  claim if is_sound(old sheet, timetable) { is_sound(sheet, timetable) }
  claim sheet.date == old sheet.date
  claim sheet.is_filed == old sheet.is_filed
  claim result or identical(sheet, old sheet)
  claim result or change is :assign(_, _)
  claim has_the_right_ticks(old sheet, change, sheet)

  claim if result and is_sound(old sheet, timetable) {
    every session: Session {
      sheet.covers.get(session) == cover_after(timetable, old sheet, change, sheet, session)
    }
  }

  claim every session: Session {
    sheet.work_set.get(session) == work_after(old sheet, change, session)
  }

  // `cover_after` says this too, but is only claimed of a sheet that's sound.
  claim if change is :mark_absent(id, _) {
    every _, holder in sheet.covers { holder != id }
  }

  // An assignment is made just when it's allowed. On any sheet, it touches no other lesson.
  claim if change is :assign(session, id) {
    result
        == ((old sheet).needs_cover(timetable, session)
          and (old sheet).can_cover(timetable, id, session))
      and (not result or sheet.covers.get(session) == id)
      and every other: Session {
        other == session or sheet.covers.get(other) == (old sheet).covers.get(other)
      }
  }

  match change {
    :mark_absent(id, when) => {
      sheet.absent.mark(id, when)
      sheet.covers.retain((_, holder) => holder != id)
    }
    :mark_present(id, when) => sheet.absent.unmark(id, when)
    :send_away(class, when) => sheet.trips.mark(class, when)
    :bring_back(class, when) => sheet.trips.unmark(class, when)
    :assign(session, id) => return assign(edit sheet, timetable, session, id)
    :reopen(session) => sheet.covers.swap_remove(session)
    :set_work(session, work) => sheet.work_set[session] = work
  }

  settle(edit sheet, timetable)

  // The prover needs this step to see that `settle` has left the cover in other periods alone.
  prove every session, id in old sheet.covers {
    if change is (:mark_present(_, when) | :send_away(_, when) | :bring_back(_, when))
        and not when.includes(session.period) {
      if_it_fits(timetable, sheet, session, id) == if_it_fits(timetable, old sheet, session, id)
    }
  } by {
    only_its_period_matters(timetable, old sheet, sheet, session, id)
  }

  true
}

fn assign(edit sheet: Day, timetable: School, session: Session, id: StaffId) -> Bool {
  is_allowed = sheet.needs_cover(timetable, session) and sheet.can_cover(timetable, id, session)
  if is_allowed { sheet.covers[session] = id }
  is_allowed
}
