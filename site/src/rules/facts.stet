// The words in which the claims are written. They read the saved data directly, and share no helper
// with the code that they judge, so one slip can't change both a rule and its claim.
import ./away { Away }
import ./day { Day, Session }
import ./school { Duty, Lesson, Period, School, Slot, StaffId }

pub spec fn is_absent(absent: Away<StaffId>, id: StaffId, period: Period) -> Bool {
  absent.periods.get(id) is some(out) and out.has(period)
}

pub spec fn is_away(trips: Away<Text>, class: Text, period: Period) -> Bool {
  trips.periods.get(class) is some(out) and out.has(period)
}

// What the timetable has someone doing. There are no duties after the last period.
pub spec fn duty_in(timetable: School, id: StaffId, slot: Slot) -> Duty {
  person = timetable.staff.get(id) else return :off
  if person.has_left or slot.period > timetable.period_count { return :off }
  person.week.get(slot) else :free
}

pub spec fn has_the_same_duties(before: School, after: School, weekday: Int) -> Bool {
  opaque

  every id: StaffId {
    every slot: Slot {
      slot.weekday != weekday or duty_in(before, id, slot) == duty_in(after, id, slot)
    }
  }
}

// This person had the lesson before a timetable edit, and has it after, in the same room or
// another.
pub spec fn takes_it_along(
  before: School,
  after: School,
  sheet: Day,
  from: Session,
  to: Session,
  id: StaffId,
) -> Bool {
  slot = Slot { weekday: sheet.date.weekday(), period: from.period }
  to.period == from.period
    and to.lesson.classes == from.lesson.classes
    and to.lesson.subject == from.lesson.subject
    and duty_in(before, id, slot) == :teaching(from.lesson)
    and duty_in(after, id, slot) == :teaching(to.lesson)
}

pub spec fn carries_on(
  before: School,
  after: School,
  sheet: Day,
  from: Session,
  to: Session,
) -> Bool {
  opaque

  any id, _ in before.staff { takes_it_along(before, after, sheet, from, to, id) }
}

// Each lesson that carries on still has all of the work that was set for it.
pub spec fn keeps_the_work(
  was: Day,
  before: School,
  after: School,
  now: Map<Session, Text>,
) -> Bool {
  opaque

  every from, work in was.work_set {
    every to: Session {
      if carries_on(before, after, was, from, to) {
        now.get(to) is some(set) and set.contains(work)
      }
    }
  }
}

spec fn has_pupils(trips: Away<Text>, lesson: Lesson, period: Period) -> Bool {
  opaque

  any class in lesson.classes { not is_away(trips, class, period) }
}

// Someone is timetabled for the lesson, and everyone who is timetabled for it is absent.
spec fn has_lost_its_teachers(
  timetable: School,
  absent: Away<StaffId>,
  slot: Slot,
  lesson: Lesson,
) -> Bool {
  opaque

  is_timetabled = any _, person in timetable.staff {
    not person.has_left and person.week.get(slot) == :teaching(lesson)
  }

  has_adult = any id, person in timetable.staff {
    not person.has_left
      and person.week.get(slot) == :teaching(lesson)
      and not is_absent(absent, id, slot.period)
  }

  is_timetabled and not has_adult
}

// Some children are in school for this lesson, and none of its teachers is.
pub spec fn is_left_alone(timetable: School, sheet: Day, session: Session) -> Bool {
  slot = Slot { weekday: sheet.date.weekday(), period: session.period }
  session.period <= timetable.period_count
    and has_pupils(sheet.trips, session.lesson, session.period)
    and has_lost_its_teachers(timetable, sheet.absent, slot, session.lesson)
}

// They're in school in this period, and have neither a class to teach nor planning time.
pub spec fn is_free(timetable: School, sheet: Day, id: StaffId, period: Period) -> Bool {
  person = timetable.staff.get(id) else return false
  duty = person.week.get(Slot { weekday: sheet.date.weekday(), period })
  still_teaches = duty is some(:teaching(lesson)) and has_pupils(sheet.trips, lesson, period)

  period <= timetable.period_count
    and not (person.has_left
      or is_absent(sheet.absent, id, period)
      or still_teaches
      or duty is some(:planning | :off))
}

// They're free only because all of their lesson's classes are away.
pub spec fn is_freed_by_a_trip(timetable: School, sheet: Day, id: StaffId, period: Period) -> Bool {
  duty_in(timetable, id, Slot { weekday: sheet.date.weekday(), period }) is :teaching(lesson)
    and not has_pupils(sheet.trips, lesson, period)
    and not is_absent(sheet.absent, id, period)
}

spec fn covers_elsewhere(sheet: Day, id: StaffId, session: Session) -> Bool {
  any other, holder in sheet.covers {
    holder == id and other.period == session.period and other != session
  }
}

// What the staff are promised about a lesson that they're offered or given.
pub spec fn is_unharmed(timetable: School, sheet: Day, id: StaffId, session: Session) -> Bool {
  is_free(timetable, sheet, id, session.period) and not covers_elsewhere(sheet, id, session)
}

pub spec fn lessons_held(sheet: Day, id: StaffId) -> Int {
  sheet.covers.values().count(holder => holder == id)
}

// Nobody has two lessons to cover in one period.
pub spec fn has_no_clash(covers: Map<Session, StaffId>) -> Bool {
  opaque

  every session, id in covers {
    every other, holder in covers {
      holder != id or other.period != session.period or other == session
    }
  }
}

// All cover is for a lesson that needs it, by someone who is free and has no other cover then.
pub spec fn is_sound(sheet: Day, timetable: School) -> Bool {
  has_no_clash(sheet.covers) and every session, id in sheet.covers {
    is_left_alone(timetable, sheet, session) and is_free(timetable, sheet, id, session.period)
  }
}

// Whether a lesson needs cover, and who is free for it, depend only on the ticks in its own period.
pub proof fn only_its_period_matters(
  timetable: School,
  before: Day,
  after: Day,
  session: Session,
  id: StaffId,
) {
  spec period = session.period

  require before.date == after.date
  require every anyone: StaffId {
    is_absent(before.absent, anyone, period) == is_absent(after.absent, anyone, period)
  }

  require every class: Text {
    is_away(before.trips, class, period) == is_away(after.trips, class, period)
  }

  claim is_left_alone(timetable, before, session) == is_left_alone(timetable, after, session)
  claim is_free(timetable, before, id, period) == is_free(timetable, after, id, period)
}

// Nor do they depend on any of the timetable but the duties on that day of the week. So an edit to
// a name, a bell or the site plan can't take off any cover.
pub proof fn only_its_weekday_matters(before: School, after: School, sheet: Day) {
  require has_the_same_duties(before, after, sheet.date.weekday())

  claim every session: Session {
    is_left_alone(before, sheet, session) == is_left_alone(after, sheet, session)
  }

  claim every id: StaffId {
    every period: Period {
      is_free(before, sheet, id, period) == is_free(after, sheet, id, period)
    }
  }
}
