// Plays random mornings on the book and on a plain model, and compares all that the secretary
// reads.
import time { Date }
import ./away { When }
import ./book { Book }
import ./changes { Change }
import ./coming_days { coming_days }
import ./day { Session }
import ./fill { fill_open_lessons }
import ./holidays { Holiday }
import ./keep_on { keep_on }
import ./ledger { covered_in, shares_in }
import ./offers { offers_for }
import ./plain_model { Model }
import ./printouts { notice_for, slips_for }
import ./school { School, Slot, StaffId }
import ./school_days { first_school_day_from }
import ./small_school { monday, small_school }
import ./spells { spell_from }
import ./tallies { Tallies, term_of }
import ./ticks { Entry }
import ./until_and_back { Span, enter_span }

pub data Both { kept: Book, model: Model }

pub fn Both.new(timetable: School) -> Both {
  Both { kept: Book(timetable), model: Model { timetable } }
}

pub fn Both.apply(edit self, date: Date, change: Change) {
  expect @kept.apply(date, change) == @model.apply(date, change)
}

pub fn Both.fill(edit self, date: Date) {
  listed = @kept.day(date).gaps(@kept.timetable)
  expect fill_open_lessons(edit @kept, date) == @model.fill(date, listed)
}

pub fn Both.add_holiday(edit self, first: Date, last: Date) {
  @kept.holidays.add(Holiday(first, last))
  @model.holidays[(first, last)] = first.through(last)
}

pub fn Both.remove_holiday(edit self, first: Date, last: Date) {
  @kept.holidays.swap_remove(Holiday(first, last))
  @model.holidays.swap_remove((first, last))
}

// Returns the day that opens when this one is chosen.
pub fn Both.open(self, date: Date) -> Date {
  opened = if @model.is_shut(date) { @model.school_day_after(date) } else { date }
  expect first_school_day_from(date, @kept.holidays) == opened
  opened
}

pub fn Both.enter_span(edit self, entry: Entry, span: Span) {
  changed = match span {
    :until(when, first, last) => @model.enter_until(entry, when, first, last)
    :back(first) => {
      expect spell_from(@kept, entry, first) == @model.spell(entry, first)
      @model.come_back(entry, first)
    }
  }

  expect enter_span(edit @kept, entry, span).changed == changed
}

pub fn Both.keep_on(edit self, first: Date, chosen: Session) {
  done = keep_on(edit @kept, first, chosen) else panic("the lesson is covered")
  given = done.days.flat_map(day => List.filled(day.given, day.date))
  left = done.days.flat_map(day => List.filled(day.left, day.date))
  expect (given, left) == @model.keep_on(first, chosen)
}

pub fn Both.expect_agreement(self, date: Date) {
  expect_same_term(@kept, @model, date)
  expect @kept.day(date).is_filed == @model.filed.has(date)

  // A filed day shows only the record of its cover, which is among the term's.
  if @model.filed.has(date) { return }
  expect_same_sheet(@kept, @model, date)
  expect_same_papers(@kept, @model, date)
}

// `dates` has every school day on which anyone might be out.
pub fn Both.expect_same_days_ahead(self, today: Date, dates: [Date]) {
  coming = dates.filter(date => date >= today and not @model.is_shut(date))
  expected = coming.filter(date => @model.has_anyone_out(date)).map(date => {
    covered = @model.covers_on(date).size
    (date, covered, if @model.filed.has(date) { 0 } else { @model.gaps(date).size - covered })
  })

  expect coming_days(@kept, today).map(day => (day.date, day.covered, day.open)) == expected
}

fn expect_same_sheet(kept: Book, model: Model, date: Date) {
  (timetable, sheet) = (kept.timetable, kept.day(date))
  (staff, classes) = (timetable.staff.keys(), timetable.classes())
  for period in timetable.periods() {
    expect sheet.freed(timetable, period) == staff.filter(id => model.is_freed(date, id, period))
    for id in staff {
      expect sheet.absent.has(id, period) == model.absent.has((date, id, period))
    }

    for class in classes {
      expect sheet.trips.has(class, period) == model.away.has((date, class, period))
    }
  }

  (gaps, counts) = (sheet.gaps(timetable), Tallies(kept, term_of(date, kept.term_starts)))
  for session in model.sessions(date) {
    expect gaps.has(session) == model.is_gap(date, session)
    expect offers_for(timetable, sheet, counts, session) == model.offers(date, session)
    expect sheet.covers.get(session) == model.covers.get((date, session))
    expect sheet.work_set.get(session).map(lines_of)
      == model.work_set.get((date, session)).map(lines_of)
  }
}

// When two lessons join, nothing says whose work comes first.
fn lines_of(work: Text) -> Set<Text> { Set.of(work.lines().map(line => "{line}")) }

fn expect_same_papers(kept: Book, model: Model, date: Date) {
  staff = model.timetable.staff
  lines = notice_for(kept, date).lessons
  expect Set.of(lines.map(line => line.session)) == model.gaps(date)
  expect lines.size == model.gaps(date).size
  expect lines == lines.sorted_by(line => line.session.period)
  for line in lines {
    expect line.absent == model.teachers(date, line.session).map(id => staff[id].name).join(" and ")
    expect line.cover == model.covers.get((date, line.session)).map(id => staff[id].name)
  }

  on_slips = slips_for(kept.timetable, kept.day(date))
    .flat_map(slip => slip.sessions.map(session => (session, slip.id)))
  expect Set.of(on_slips) == Set.of(model.covers_on(date))
  expect on_slips.size == model.covers_on(date).size
}

fn expect_same_term(kept: Book, model: Model, date: Date) {
  (term, staff) = (term_of(date, kept.term_starts), model.timetable.staff)
  counts = Tallies(kept, term)
  var shares = List<(Text, Int)>(), rows = List<Text>()
  for id, person in staff {
    tally = model.tally(date, id)
    expect counts.of(id) == tally
    if tally > 0 or not person.has_left { shares.push((person.name, tally)) }
  }

  for key, id in model.covers {
    (day, period, lesson) = (key.0, key.1.period, key.1.lesson)
    title = "{lesson.classes.join(" + ")} {lesson.subject}"
    if model.is_same_term(day, date) and not model.is_shut(day) {
      rows.push("{day} {period} {title} {lesson.room} {staff[id].name}")
    }
  }

  listed =
    covered_in(kept, term).map(row => "{row.date} {row.period} {row.lesson} {row.room} {row.cover}")
  expect listed.sorted() == rows.sorted()
  expect shares_in(kept, term).map(share => (share.name, share.count)) == shares.sorted()
}

type Who = Int where 0 <= it <= 4
type Hour = Int where 0 <= it <= 2
type Year = Int where 7 <= it <= 8
data Hours { first: Hour, last: Hour } where first <= last

// A lesson is named by its own teacher and its hour. With no hours, a step is for the whole day.
type Step =
  | absent(Who, Hours?)
  | present(Who, Hours?)
  | away(Year, Hours?)
  | back(Year, Hours?)
  | assign(owner: Who, Hour, chosen: Who)
  | reopen(owner: Who, Hour)
  | fill

fn when_of(hours: Hours?) -> When {
  Hours { first, last } = hours else return :all_day
  if first == last { :during(first + 1) } else { :between(first + 1, last + 1) }
}

fn change_for(step: Step) -> Change? {
  match step {
    :absent(who, hours) => :mark_absent(StaffId(who + 1), when_of(hours))
    :present(who, hours) => :mark_present(StaffId(who + 1), when_of(hours))
    :away(year, hours) => :send_away("{year}A", when_of(hours))
    :back(year, hours) => :bring_back("{year}A", when_of(hours))
    :assign(owner, hour, who) => :assign(try session_of(owner, hour), StaffId(who + 1))
    :reopen(owner, hour) => :reopen(try session_of(owner, hour))
    :fill => none
  }
}

fn session_of(owner: Int, hour: Int) -> Session? {
  duty = small_school().duty(StaffId(owner + 1), Slot { weekday: 1, period: hour + 1 })
  Session { period: hour + 1, lesson: try duty.lesson() }
}

test "gaps, offers, cover and tallies agree with the model" (steps: List<Step>) {
  // Starting with some cover makes it likely that the random steps disturb it.
  opening: List<Step> = [
    :absent(0, Hours { first: 0, last: 1 }),
    :assign(0, 0, 4),
    :assign(0, 1, 4),
  ]
  var both = Both(small_school())
  for step in opening + steps {
    if step is :fill { both.fill(monday) }
    if change_for(step) is some(change) { both.apply(monday, change) }
    both.expect_agreement(monday)
  }
}
