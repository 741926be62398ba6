// A slow, plain cover book, written from README.md. It shares the rules' types but none of their
// code, and keeps running tallies where they count afresh.
import time { Date }
import ./away { When }
import ./changes { Change }
import ./day { Session }
import ./offers { Offer }
import ./school { Duty, Lesson, Period, School, Slot, StaffId }
import ./ticks { Entry }

pub data Model {
  timetable: School,
  term_starts: Set<Date> = Set(),
  holidays: Map<(Date, Date), List<Date>> = Map(),
  absent: Set<(Date, StaffId, Int)> = Set(),
  away: Set<(Date, Text, Int)> = Set(),
  covers: Map<(Date, Session), StaffId> = Map(),
  counts: Map<(Date, StaffId), Int> = Map(),
  work_set: Map<(Date, Session), Text> = Map(),
  filed: Set<Date> = Set(),
}

fn periods_of(when: When) -> List<Int> {
  (first, last) = match when {
    :all_day => (1, 16)
    :during(only) => (Int(only), Int(only))
    :between(from, to) => (Int(from), Int(to))
    :among(listed) => return listed.map(period => Int(period))
  }

  List.filled_by(last - first + 1, index => first + index)
}

fn Model.duty(self, date: Date, id: StaffId, period: Period) -> Duty {
  person = @timetable.staff[id]
  if person.has_left or period > @timetable.period_count { return :off }
  person.week.get(Slot { weekday: date.weekday(), period }) else :free
}

fn Model.has_pupils(self, date: Date, lesson: Lesson, period: Int) -> Bool {
  lesson.classes.any(class => not @away.has((date, class, period)))
}

pub fn Model.teachers(self, date: Date, session: Session) -> List<StaffId> {
  @timetable.staff.keys().filter(id => @duty(date, id, session.period) == :teaching(session.lesson))
}

// Every lesson on that day's timetable.
pub fn Model.sessions(self, date: Date) -> List<Session> {
  var found = Set<Session>()
  for period in 1..=@timetable.period_count {
    for id, _ in @timetable.staff {
      if @duty(date, id, period) is :teaching(lesson) { found.add(Session { period, lesson }) }
    }
  }

  found.keys()
}

pub fn Model.is_gap(self, date: Date, session: Session) -> Bool {
  teachers = @teachers(date, session)
  @has_pupils(date, session.lesson, session.period)
    and not teachers.is_empty()
    and teachers.all(id => @absent.has((date, id, session.period)))
}

pub fn Model.gaps(self, date: Date) -> Set<Session> {
  Set.of(@sessions(date).filter(session => @is_gap(date, session)))
}

pub fn Model.is_freed(self, date: Date, id: StaffId, period: Period) -> Bool {
  @duty(date, id, period) is :teaching(lesson)
    and not (@has_pupils(date, lesson, period) or @absent.has((date, id, period)))
}

fn Model.covered_by(self, date: Date, id: StaffId, period: Int) -> List<Session> {
  @covers.filter_map((key, holder) => if key.0 == date and key.1.period == period and holder == id {
    key.1
  } else {
    none
  })
}

pub fn Model.may_take(self, date: Date, id: StaffId, session: Session) -> Bool {
  period = session.period
  not @absent.has((date, id, period))
    and (@duty(date, id, period) == :free or @is_freed(date, id, period))
    and @covered_by(date, id, period).all(other => other == session)
}

// Each holiday is kept with a list of all its days.
pub fn Model.is_shut(self, date: Date) -> Bool {
  date.weekday() > 5 or @holidays.values().any(days => days.has(date))
}

pub fn Model.is_same_term(self, one: Date, other: Date) -> Bool {
  starts = @term_starts.keys()
  starts.count(start => start <= one) == starts.count(start => start <= other)
}

pub fn Model.tally(self, date: Date, id: StaffId) -> Int {
  @counts
    .filter((key, _) => not @is_shut(key.0))
    .map((key, count) => if key.1 == id and @is_same_term(key.0, date) { count } else { 0 })
    .sum()
}

fn Model.week_of(self, id: StaffId) -> List<Lesson> {
  @timetable.staff[id].week.filter_map((_, duty) => if duty is :teaching(lesson) {
    lesson
  } else {
    none
  })
}

fn Model.start_of_walk(self, date: Date, id: StaffId, period: Period) -> Text {
  if period == 1 {
    rooms = @week_of(id).map(lesson => lesson.room)
    return rooms.sorted_by(room => -rooms.count(other => other == room)).first() else "Staff room"
  }

  if @covered_by(date, id, period - 1) is [covered] { return covered.lesson.room }
  if @duty(date, id, period - 1) is :teaching(lesson) and @has_pupils(date, lesson, period - 1) {
    if not @absent.has((date, id, period - 1)) { return lesson.room }
  }

  "Staff room"
}

fn Model.metres(self, from: Str, to: Str) -> Int? {
  if from == to { return 0 }
  (start, end) = (try @timetable.plan.rooms.get(from), try @timetable.plan.rooms.get(to))
  10 * (start.square.column - end.square.column).abs()
    + 10 * (start.square.row - end.square.row).abs()
    + 20 * (start.floor - end.floor).abs()
}

fn Model.offer(self, date: Date, id: StaffId, session: Session) -> Offer {
  person = @timetable.staff[id]
  subjects = @week_of(id).map(lesson => lesson.subject) + person.other_subjects
  comes_from = @start_of_walk(date, id, session.period)
  Offer {
    id,
    name: person.name,
    source: match (@is_freed(date, id, session.period), person.role) {
      (true, _) => :freed
      (false, :substitute) => :substitute
      (false, :teacher) => :free_period
    },
    teaches_subject: subjects.any(subject => subject.equals_no_case_ascii(session.lesson.subject)),
    comes_from,
    metres: @metres(comes_from, session.lesson.room),
    term_count: @tally(date, id),
    day_count: @counts.get((date, id)) else 0,
  }
}

// Sorts are stable, so the last of them counts most.
pub fn Model.offers(self, date: Date, session: Session) -> List<Offer> {
  able = @timetable.staff.keys().filter(id => @may_take(date, id, session))
  var offered = able.map(id => @offer(date, id, session))
  offered.sort_by(offer => offer.metres else 9999)
  offered.sort_by(offer => offer.term_count)
  offered.sort_by(offer => offer.source != :freed)
  offered.sort_by(offer => not offer.teaches_subject)
  offered.sort_by(offer => offer.source == :free_period)
  offered
}

fn Model.reopen(edit self, date: Date, session: Session) {
  if @covers.swap_remove((date, session)) is some(id) { @counts[(date, id)] -= 1 }
}

pub fn Model.covers_on(self, date: Date) -> List<(Session, StaffId)> {
  @covers.filter_map((key, id) => if key.0 == date { (key.1, id) } else { none })
}

fn Model.wrongly_covered(self, date: Date) -> List<Session> {
  @covers_on(date)
    .filter_map(((session, id)) => if @is_gap(date, session) and @may_take(date, id, session) {
      none
    } else {
      session
    })
}

// Returns false if the change is refused.
pub fn Model.apply(edit self, date: Date, change: Change) -> ignorable Bool {
  if @filed.has(date) { return false }
  match change {
    :mark_absent(id, when) => {
      for period in periods_of(when) { @absent.add((date, id, period)) }
      for (session, holder) in @covers_on(date) {
        if holder == id { @reopen(date, session) }
      }
    }
    :mark_present(id, when) => for period in periods_of(when) {
      @absent.swap_remove((date, id, period))
    }
    :send_away(class, when) => for period in periods_of(when) { @away.add((date, class, period)) }
    :bring_back(class, when) => for period in periods_of(when) {
      @away.swap_remove((date, class, period))
    }
    :assign(session, id) => {
      if not (@is_gap(date, session) and @may_take(date, id, session)) { return false }
      @reopen(date, session)
      @covers[(date, session)] = id
      @counts.get_or_insert((date, id), 0) += 1
    }
    :reopen(session) => @reopen(date, session)
    :set_work(session, work) => @work_set[(date, session)] = work
  }

  for session in @wrongly_covered(date) { @reopen(date, session) }
  true
}

// Goes down the list once for subject matches, and again for the rest. Returns how many it filled.
pub fn Model.fill(edit self, date: Date, listed: [Session]) -> Int {
  had = @covers.size
  for takes_anyone in [false, true] {
    for session in listed {
      if @covers.has((date, session)) { continue }
      offered = @offers(date, session)
      if offered is [best, ..] and (takes_anyone or best.teaches_subject) {
        @apply(date, :assign(session, best.id))
      }
    }
  }

  @covers.size - had
}

fn Model.periods_out(self, date: Date, entry: Entry) -> List<Int> {
  periods_of(:between(1, @timetable.period_count)).filter(period => match entry {
    :person(id) => @absent.has((date, id, period))
    :class(name) => @away.has((date, name, period))
  })
}

// A leaver doesn't count, and nor does a class that no longer has any lessons.
pub fn Model.has_anyone_out(self, date: Date) -> Bool {
  @timetable.staff.any((id, person) => {
    classes = @week_of(id).flat_map(lesson => lesson.classes).map(name => Entry.class(name))
    not person.has_left
      and (classes + [:person(id)]).any(it => not @periods_out(date, it).is_empty())
  })
}

pub fn Model.school_day_after(self, date: Date) -> Date {
  next = date.plus_days(1) else panic("it's within the calendar")
  if @is_shut(next) { @school_day_after(next) } else { next }
}

pub fn Model.spell(self, entry: Entry, first: Date) -> List<Date> {
  var days = List<Date>(), date = first
  out = @periods_out(first, entry)
  while not out.is_empty() and @periods_out(date, entry) == out {
    days.push(date)
    date = @school_day_after(date)
  }

  days
}

// These two go day by day, as she would by hand. They return the days that they changed.
pub fn Model.enter_until(
  edit self,
  entry: Entry,
  when: When,
  first: Date,
  last: Date,
) -> List<Date> {
  var changed = List<Date>(), date = first
  while date <= last {
    out = @periods_out(date, entry)
    is_new =
      periods_of(when).any(period => period <= @timetable.period_count and not out.has(period))
    tick: Change = match entry {
      :person(id) => :mark_absent(id, when)
      :class(name) => :send_away(name, when)
    }

    if is_new and @apply(date, tick) { changed.push(date) }
    date = @school_day_after(date)
  }

  changed
}

pub fn Model.come_back(edit self, entry: Entry, first: Date) -> List<Date> {
  untick: Change = match entry {
    :person(id) => :mark_present(id, :all_day)
    :class(name) => :bring_back(name, :all_day)
  }

  var changed = List<Date>()
  for date in @spell(entry, first) {
    if @apply(date, untick) { changed.push(date) }
  }

  changed
}

// Returns the day of each lesson that was given, and of each that was left.
pub fn Model.keep_on(edit self, first: Date, chosen: Session) -> (List<Date>, List<Date>) {
  (teacher, cover) = (@teachers(first, chosen)[0], @covers[(first, chosen)])
  var given = List<Date>(), left = List<Date>()
  for date in @spell(:person(teacher), first) {
    for session in @gaps(date) {
      is_theirs = @teachers(date, session).has(teacher)
      if @filed.has(date) or @covers.has((date, session)) or not is_theirs { continue }
      if @apply(date, :assign(session, cover)) { given.push(date) } else { left.push(date) }
    }
  }

  (given, left)
}

// Each teacher whose lesson is the same, but perhaps for its room, takes its work along. Returns
// the number of lessons whose work is lost.
fn Model.move_work(edit self, before: Model, date: Date) -> Int {
  var brought = Map<Session, List<Text>>(), dropped = List<(Session, Text)>()
  for key, work in before.work_set {
    if key.0 != date { continue }
    (session, teachers) = (key.1, before.teachers(date, key.1))
    var is_taken_along = false
    for id in teachers {
      :teaching(lesson) = @duty(date, id, session.period) else continue
      if (lesson.classes, lesson.subject) != (session.lesson.classes, session.lesson.subject) {
        continue
      }

      brought.get_or_insert(Session { ..session, lesson }, []).push(work)
      is_taken_along = true
    }

    if is_taken_along {
      @work_set.retain((other, _) => other != key)
    } else if not teachers.is_empty() and work != "" {
      dropped.push((session, work))
    }
  }

  for session, works in brought {
    @work_set[(date, session)] = Set.of(works.filter(work => work != "")).keys().join("\n")
  }

  dropped.count(
    ((session, work)) => not @sessions(date).has(session) or @work_set[(date, session)] != work
  )
}

// Returns the number of lessons that lost their work.
pub fn Model.revise(edit self, timetable: School, today: Date) -> ignorable Int {
  var lost = 0
  before = copy self
  @timetable = timetable
  for date in Set.of(@absent.keys().map(tick => tick.0) + @work_set.keys().map(key => key.0)) {
    if @filed.has(date) { continue }
    wrong = @wrongly_covered(date)
    if date >= today {
      for session in wrong { @reopen(date, session) }
      lost += @move_work(before, date)
    } else if not wrong.is_empty() or @gaps(date) != before.gaps(date) {
      @filed.add(date)
    }
  }

  lost
}

pub fn Model.cover_at_stake(self, timetable: School, today: Date) -> Int {
  var tried = copy self
  tried.revise(timetable, today)
  @covers_on(today).size - tried.covers_on(today).size
}

pub fn Model.erase_earlier_terms(edit self, today: Date) {
  for start in copy @term_starts {
    if start > today { continue }
    @absent.retain(tick => tick.0 >= start)
    @away.retain(tick => tick.0 >= start)
    @covers.retain((key, _) => key.0 >= start)
    @counts.retain((key, _) => key.0 >= start)
    @work_set.retain((key, _) => key.0 >= start)
    @filed.retain(date => date >= start)
  }
}
