// Plays random mornings at the small school against a plain model, which keeps running tallies and
// shares no code with the rules.
import ./away { When }
import ./book { Book }
import ./changes { Change }
import ./day { Session }
import ./offers { offers_for }
import ./school { Slot, StaffId }
import ./small_school { monday, small_school }
import ./tallies { Tallies, term_of }

type Who = Int where 0 <= it <= 4
type Hour = Int where 0 <= it <= 2
type Year = Int where 7 <= it <= 8
data Hours { first: Hour, last: Hour } where first <= last

// An assignment names a lesson by its own teacher and its hour.
type Step =
  | absent(Who, Hours)
  | present(Who, Hours)
  | away(Year, Hours)
  | back(Year, Hours)
  | assign(owner: Who, Hour, chosen: Who)

// Monday, with the years that each person teaches. X is year 10, and "-" is planning or not in.
const grid = [["7", "8", ""], ["8", "-", "78"], ["", "7", "78"], ["-", "", "X"], ["", "", "-"]]

data Model {
  absent: Set<(Int, Int)> = Set(),
  away: Set<(Text, Int)> = Set(),
  covers: Map<(Text, Int), Int> = Map(),
  counts: List<Int> = [0, 0, 0, 0, 0],
}

fn Hours.list(self) -> List<Int> { [0, 1, 2].filter(hour => @first <= hour <= @last) }

fn Model.has_pupils(self, years: Str, hour: Int) -> Bool {
  years.bytes.any(year => not @away.has(("{Char(year)}", hour)))
}

fn Model.is_gap(self, years: Str, hour: Int) -> Bool {
  teachers = [0, 1, 2, 3, 4].filter(who => grid[who][hour] == years)
  years != "-" and @has_pupils(years, hour) and teachers.all(who => @absent.has((who, hour)))
}

fn Model.may_take(self, who: Int, years: Str, hour: Int) -> Bool {
  is_taken =
    @covers.any((lesson, holder) => holder == who and lesson.1 == hour and lesson.0 != years)
  not (is_taken or @absent.has((who, hour)) or @has_pupils(grid[who][hour], hour))
}

fn Model.play(edit self, step: Step) {
  match step {
    :absent(who, hours) => for hour in hours.list() { @absent.add((who, hour)) }
    :present(who, hours) => for hour in hours.list() { @absent.swap_remove((who, hour)) }
    :away(year, hours) => for hour in hours.list() { @away.add(("{year}", hour)) }
    :back(year, hours) => for hour in hours.list() { @away.swap_remove(("{year}", hour)) }
    :assign(owner, hour, who) => {
      years = grid[owner][hour]
      if not (@is_gap(years, hour) and @may_take(who, years, hour)) { return }
      if @covers.put(("{years}", hour), who) is some(earlier) { @counts[earlier] -= 1 }
      @counts[who] += 1
    }
  }

  for lesson, holder in copy @covers {
    was_marked = step is :absent(who, _) and who == holder
    if was_marked or not (@is_gap(lesson.0, lesson.1) and @may_take(holder, lesson.0, lesson.1)) {
      @covers.swap_remove(lesson)
      @counts[holder] -= 1
    }
  }
}

fn Hours.when(self) -> When {
  if @first == @last { :during(@first + 1) } else { :between(@first + 1, @last + 1) }
}

fn change_for(step: Step) -> Change? {
  match step {
    :absent(who, hours) => :mark_absent(StaffId(who + 1), hours.when())
    :present(who, hours) => :mark_present(StaffId(who + 1), hours.when())
    :away(year, hours) => :send_away("{year}A", hours.when())
    :back(year, hours) => :bring_back("{year}A", hours.when())
    :assign(owner, hour, who) => :assign(try session_of(owner, hour), StaffId(who + 1))
  }
}

fn session_of(owner: Int, hour: Int) -> Session? {
  duty = small_school().duty(StaffId(owner + 1), Slot { weekday: 1, period: hour + 1 })
  Session { period: hour + 1, lesson: try duty.lesson() }
}

fn expect_agreement(kept: Book, model: Model) {
  (sheet, counts) = (kept.day(monday), Tallies(kept, term_of(monday, Set())))
  for owner in 0..5 {
    expect counts.of(StaffId(owner + 1)) == model.counts[owner]
    for hour, years in grid[owner] {
      session = session_of(owner, hour) else continue
      offered = offers_for(kept.timetable, sheet, counts, session).map(offer => Int(offer.id) - 1)
      expect offered.sorted() == [0, 1, 2, 3, 4].filter(who => model.may_take(who, years, hour))
      expect sheet.gaps(kept.timetable).has(session) == model.is_gap(years, hour)
      expect sheet.covers.get(session).map(id => Int(id) - 1) == model.covers.get(("{years}", hour))
    }
  }
}

test "gaps, offers, cover and tallies agree with the model" (steps: List<Step>) {
  // Starting with some cover makes it likely that the random steps disturb it.
  opening: List<Step> = [
    :absent(0, Hours { first: 0, last: 1 }),
    :assign(0, 0, 4),
    :assign(0, 1, 4),
  ]
  var kept = Book(small_school()), model = Model {}
  for step in opening + steps {
    if change_for(step) is some(change) { kept.apply(monday, change) }
    model.play(step)
    expect_agreement(kept, model)
  }
}
