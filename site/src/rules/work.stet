// What a timetable edit does to the work that's set. It's stored under its lesson, room and all, so
// it has to be moved when the room changes.
import ./day { Day, Session }
import ./facts { carries_on, keeps_the_work, takes_it_along }
import ./school { Lesson, School, StaffId }

// Work only ever goes where its lesson does, and a lesson that nothing joins has just its own.
pub spec fn moves_only_with_its_lesson(
  was: Day,
  before: School,
  after: School,
  now: Map<Session, Text>,
) -> Bool {
  opaque

  arrives_unchanged = every from, work in was.work_set {
    every to: Session {
      is_joined = any other, set in was.work_set {
        set != work and carries_on(before, after, was, other, to)
      }

      is_joined or not carries_on(before, after, was, from, to) or now.get(to) == work
    }
  }

  arrives_unchanged and every session: Session {
    has_arrivals = any from, _ in was.work_set { carries_on(before, after, was, from, session) }
    has_moved = any to: Session { carries_on(before, after, was, session, to) }
    has_arrivals or now.get(session) == if has_moved { none } else { was.work_set.get(session) }
  }
}

// Where a lesson's teachers give it after an edit. Two who taught it together may have parted.
fn places_after(sheet: Day, before: School, after: School, session: Session) -> Set<Session> {
  claim every to: Session {
    result.has(to) == carries_on(before, after, sheet, session, to)
  }

  Set.of(before.staff.keys().filter_map(id => place_after(sheet, before, after, session, id)))
}

// It's none unless this person had the lesson, and the edit leaves it theirs in some room.
fn place_after(sheet: Day, before: School, after: School, from: Session, id: StaffId) -> Session? {
  claim every to: Session {
    (result == to) == takes_it_along(before, after, sheet, from, to, id)
  }

  if not sheet.is_teacher_of(before, id, from) { return none }
  lesson = try sheet.duty(after, id, from.period).lesson()
  if lesson == Lesson { ..from.lesson, room: lesson.room } {
    Session { ..from, lesson }
  } else {
    none
  }
}

// Work whose lesson has gone stays where it is, in case the lesson comes back.
pub fn work_after_edit(sheet: Day, before: School, after: School) -> Map<Session, Text> {
  claim keeps_the_work(sheet, before, after, result)
  claim moves_only_with_its_lesson(sheet, before, after, result)

  moves = moves_of(sheet, before, after)
  var now = sheet.work_set.filter((session, _) => not moves.any(move => move.from == session))
  spec unmoved = now
  for at, move in moves {
    invariant every done in moves[..at] { now.get(done.to) == work_arriving(moves, done.to) }
    invariant every session: Session {
      (any done in moves[..at] { done.to == session }) or now.get(session) == unmoved.get(session)
    }

    now[move.to] = work_arriving(moves, move.to)
  }

  now
}

data Move { from: Session, to: Session, work: Text }

fn moves_of(sheet: Day, before: School, after: School) -> List<Move> {
  claim every move in result {
    sheet.work_set.get(move.from) == move.work
      and carries_on(before, after, sheet, move.from, move.to)
  }

  claim every from, work in sheet.work_set {
    every to: Session {
      if carries_on(before, after, sheet, from, to) { result.has(Move { from, to, work }) }
    }
  }

  var moves = List<Move>()
  for from, work in sheet.work_set {
    invariant every done, set in sheet.work_set {
      every to: Session {
        if not _rest.has(done) and carries_on(before, after, sheet, done, to) {
          moves.has(Move { from: done, to, work: set })
        }
      }
    }

    moves.append(places_after(sheet, before, after, from).keys().map(to => Move { from, to, work }))
  }

  moves
}

fn work_arriving(moves: [Move], place: Session) -> Text {
  claim every move in moves { move.to != place or result.contains(move.work) }
  claim every move in moves {
    if move.to == place and every other in moves { other.to != place or other.work == move.work } {
      result == move.work
    }
  }

  var all = ""
  for move in moves {
    if move.to == place { all = joined(all, move.work) }
  }

  all
}

// Two lessons that come together in one room keep the work of both.
fn joined(first: Str, second: Str) -> Text {
  claim result.contains(first) and result.contains(second)
  claim every part: Text { not first.contains(part) or result.contains(part) }

  if first.is_empty() or first == second { return second }
  if second.is_empty() { first } else { "{first}\n{second}" }
}

// The number of lessons that had work before an edit, and whose work is now on no lesson.
pub fn lost_work_count(was: Day, now: Day, before: School, after: School) -> Int {
  was.work_set.count((session, work) => {
    if work.is_empty() or not places_after(was, before, after, session).is_empty() { return false }
    was_timetabled = not was.teachers_of(before, session).is_empty()
    has_new_teacher = not now.teachers_of(after, session).is_empty()
    was_timetabled and not (has_new_teacher and now.work_set.get(session) == work)
  })
}
