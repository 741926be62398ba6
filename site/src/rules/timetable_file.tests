import random
import ./day { Day }
import ./random_school { one_of, random_school }
import ./sample { sample_school }
import ./school { Person }
import ./small_school { ann, games, monday, small_school, sue }

const top = "Teacher,Day,Period,Class,Subject,Room\n"

fn problem_in(text: Str) -> Text {
  _ = read_timetable(text, small_school()) catch problem { return problem.message }
  ""
}

test "a timetable reads back as it was written" {
  var timetable = each(small_school(), sample_school())
  _ = timetable.hire(Person { name: "=O'Néill, \"Jo\"" })
  expect read_timetable(write_timetable(timetable), timetable) == timetable

  from_nothing = read_timetable(write_timetable(timetable), School { name: "New" })
  expect write_timetable(from_nothing) == write_timetable(timetable)
  expect from_nothing.period_count == timetable.period_count
}

test "a new timetable keeps people's ids and the substitutes, and drops the old lessons" {
  revised = read_timetable("{top}ANN,tue,5,,ppa,\n,,,,,\n", small_school())
  expect revised.current_staff() == [ann, sue] and revised.period_count == 5
  expect revised.staff[ann].week.keys() == [Slot { weekday: 2, period: 5 }]
  expect revised.duty(ann, Slot { weekday: 2, period: 5 }) == :planning
  expect revised.staff[sue] == small_school().staff[sue]
}

test "two rows can make one lesson, whatever the separator, spelling and order of columns" {
  text = "room; Teacher;DAY;Period;Class;Subject\r\ngym;Ann;Thu;1;8a;games\r\nGYM;ann;Thursday;1; 7a ;Games\r\n"
  expect read_timetable(text, small_school()).duty(ann, Slot { weekday: 4, period: 1 })
    == :teaching(games)
}

test "a mistake is refused with its row" {
  (rows, message) = each(
    ("", "There are no rows under the headings."),
    (",Mon,1,7A,Art,A1", "Row 2: the teacher's name is missing."),
    ("Ann,T,1,7A,Art,A1", "Row 2: “T” isn't a day from Monday to Friday."),
    ("Ann,Mon,17,7A,Art,A1", "Row 2: “17” isn't a period from 1 to 16."),
    ("Ann,Mon,1,7A,Art,", "Row 2: a lesson needs a subject and a room."),
    (
      "Ann,Mon,1,,Planing,",
      "Row 2: with no class, the subject has to be Planning, Not in or Free.",
    ),
    (
      "Ann,Mon,1,7A,PPA,Staff room",
      "Row 2: “PPA” isn't a lesson. Clear the class, or give the subject taught.",
    ),
    (
      "Ann,Mon,1,,Planning,\nAnn,Mon,1,,Free,",
      "Row 3: Ann already has something else in that period.",
    ),
    (
      "Ann,Mon,1,7A,Art,A1\nAnn,Mon,1,8A,Art,A2",
      "Row 3: Ann already has something else in that period.",
    ),
  )
  expect problem_in("{top}{rows}") == message
}

expect problem_in("Name,Day\n") == "The first row has no “Teacher” heading."
expect problem_in("{top}\"Ann,Mon").starts_with("Line 2: ")

test "any text is either read or refused" (text: Text) {
  _ = problem_in(each(text, "{top}{text}", "{top}Ann,Mon,1,{text},Art,A1"))
}

test "nobody can be given cover in a period that the file says is planning, or not in" {
  subject = each("Planning", "PLANNING", "PPA", "ppa", "Not in", "Off")
  (class, room) = (each("", "7A", "7A + 8A", "-"), each("", "M1"))
  other_row = each("", "Ann,Mon,1,7A,Maths,M1\n", "Ann,Mon,1,,Free,\n")
  row = "Ann,Mon,1,{class},{subject},{room}\n"
  text = top + each(row + other_row, other_row + row)

  imported = read_timetable(text, small_school()) catch _ {
    expect class != "" or other_row != ""
    return
  }

  var sheet = Day { date: monday }
  for name in imported.classes() { sheet.trips.mark(name, :all_day) }
  expect not sheet.is_spare(imported, ann, 1)
}

// Each cell, with the week that it names.
const week_cells: List<(Text, Int?)> = [
  ("", none),
  (" \u{a0}", none),
  ("A", 1),
  (" a ", 1),
  ("B", 2),
  ("Week 3", 3),
  ("week  3", 3),
]

test "an extra column changes nothing, unless it's headed Week and names two" (seed: u32) {
  var rng = random.new(seed)
  file = write_timetable(random_school(edit rng))
  (heading, is_week) = each(("Week", true), (" WEEK\u{a0}", true), ("Weeks", false), ("Set", false))

  // Most rows have one cell, so that the other may come just once, and anywhere.
  (usual, rare, place) = (one_of(edit rng, week_cells), one_of(edit rng, week_cells), rng.below(7))
  var widened = "", weeks = Set<Int>()
  for at, row in file.lines() {
    (cell, week) = if rng.chance(0.03) { rare } else { usual }
    if at > 0 and week is some(number) { weeks.add(number) }
    var cells: List<Text> = row.split(',').list().map(it => "{it}")
    cells.insert(place, if at == 0 { heading } else { cell })
    widened.add("{cells.join(",")}\n")
  }

  if is_week and weeks.size > 1 {
    expect problem_in(widened).starts_with("The timetable holds one week")
  } else {
    expect read_timetable(widened, small_school()) == read_timetable(file, small_school())
  }
}

test "two weeks are given as the reason, and not the clash between their lessons" {
  expect problem_in("Week,{top}1,Ann,Mon,1,7A,Art,A1\n2,Ann,Mon,1,8A,Maths,M1")
    == "The timetable holds one week, but the Week column has both “1” and “2”."
}
