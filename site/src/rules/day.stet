// One day's cover sheet, and what follows from it: which lessons have no adult, and who is free.
import time { Date }
import ./away { Away }
import ./facts { duty_in, is_free, is_freed_by_a_trip, is_left_alone, is_unharmed }
import ./school { Duty, Lesson, Period, School, Slot, StaffId, class_order }

// A lesson in one period of the day.
pub data Session { period: Period, lesson: Lesson }

// `covers` has one entry for each covered lesson, so reassigning a lesson replaces its entry.
// A past day is filed when the timetable stops matching it, and is then just a record of its cover.
pub data Day {
  date: Date,
  absent: Away<StaffId> = Away {},
  trips: Away<Text> = Away {},
  covers: Map<Session, StaffId> = Map(),
  work_set: Map<Session, Text> = Map(),
  is_filed: Bool = false,
}

pub fn Day.duty(self, school: School, id: StaffId, period: Period) -> Duty {
  claim result == duty_in(school, id, Slot { weekday: @date.weekday(), period })

  if period > school.period_count { return :off }
  school.duty(id, Slot { weekday: @date.weekday(), period })
}

// A lesson for several classes goes ahead as long as one of them is in school.
pub fn Day.goes_ahead(self, lesson: Lesson, period: Period) -> Bool {
  lesson.classes.any(class => not @trips.has(class, period))
}

pub fn Day.is_teacher_of(self, school: School, id: StaffId, session: Session) -> Bool {
  @duty(school, id, session.period) == :teaching(session.lesson)
}

pub fn Day.teachers_of(self, school: School, session: Session) -> List<StaffId> {
  school.staff.keys().filter(id => @is_teacher_of(school, id, session))
}

// Whether the lesson goes ahead without any of its own teachers. It may have been covered since.
pub fn Day.needs_cover(self, school: School, session: Session) -> Bool {
  claim result == is_left_alone(school, self, session)

  @goes_ahead(session.lesson, session.period)
    and school.staff.any((id, _) => @is_teacher_of(school, id, session))
    and school.staff.all(
      (id, _) => @absent.has(id, session.period) or not @is_teacher_of(school, id, session)
    )
}

// Whether someone is in school with nothing of their own to do. They may be covering already.
pub fn Day.is_spare(self, school: School, id: StaffId, period: Period) -> Bool {
  claim result == is_free(school, self, id, period)

  if @absent.has(id, period) { return false }
  match @duty(school, id, period) {
    :free => true
    :teaching(lesson) => not @goes_ahead(lesson, period)
    :planning | :off => false
  }
}

// Whether cover that has been arranged is still needed, and its person is still free.
pub fn Day.cover_fits(self, school: School, session: Session, id: StaffId) -> Bool {
  @needs_cover(school, session) and @is_spare(school, id, session.period)
}

pub fn Day.is_freed(self, school: School, id: StaffId, period: Period) -> Bool {
  @duty(school, id, period) is :teaching(_) and @is_spare(school, id, period)
}

// The teachers whose classes are away in this period.
pub fn Day.freed(self, school: School, period: Period) -> List<StaffId> {
  claim every id: StaffId {
    result.has(id) == is_freed_by_a_trip(school, self, id, period)
  }

  school.staff.keys().filter(id => @is_freed(school, id, period))
}

pub fn Day.can_cover(self, school: School, id: StaffId, session: Session) -> Bool {
  claim result == is_unharmed(school, self, id, session)

  @is_spare(school, id, session.period)
    and @covers.all(
      (other, holder) => holder != id or other.period != session.period or other == session
    )
}

// Every lesson that needs cover, whether or not it has any yet, in order of period and class.
pub fn Day.gaps(self, school: School) -> List<Session> {
  claim every session: Session { result.has(session) == is_left_alone(school, self, session) }
  claim result.all_distinct(session => session)

  found = in_order(@missed(school).keys().filter(session => @needs_cover(school, session)))

  // The prover needs this step to get from what `missed` claims to `is_left_alone`.
  prove every session: Session { found.has(session) == @needs_cover(school, session) }

  found
}

pub fn Day.open_gaps(self, school: School) -> List<Session> {
  claim every session: Session {
    result.has(session) == (is_left_alone(school, self, session) and not @covers.has(session))
  }

  claim result.all_distinct(session => session)

  @gaps(school).filter(session => not @covers.has(session))
}

// The lessons of everyone who is marked absent for any of the day.
pub fn Day.missed(self, school: School) -> Set<Session> {
  claim every id: StaffId {
    every session: Session {
      if @absent.has(id, session.period) and @is_teacher_of(school, id, session) {
        result.has(session)
      }
    }
  }

  Set.of(@absent.periods.keys().flat_map(id => @sessions_of(school, id)))
}

// What someone is timetabled to teach today.
pub fn Day.sessions_of(self, school: School, id: StaffId) -> List<Session> {
  claim every session: Session { result.has(session) == @is_teacher_of(school, id, session) }

  var sessions = List<Session>()
  for period in 1..=school.period_count {
    invariant every session: Session {
      sessions.has(session) == (session.period < period and @is_teacher_of(school, id, session))
    }

    if @duty(school, id, period) is :teaching(lesson) { sessions.push(Session { period, lesson }) }
  }

  sessions
}

pub fn in_order(sessions: [Session]) -> List<Session> {
  sessions.sorted_by(
    session => (session.period, class_order(session.lesson.classes.first() else ""))
  )
}
