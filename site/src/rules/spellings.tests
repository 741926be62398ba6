// However a name's words are spaced, as it comes in or as it's stored, it's the same name.
import random { Rng }
import ./name_search { search_by_name }
import ./plan { Place, Square }
import ./random_school { one_of, random_school }
import ./school { Person }
import ./small_school { monday }
import ./timetable_file { read_timetable, write_timetable }
import ./typed_tick { read_tick }

// Unicode's spaces, apart from those that end a line, and then the two that have no width.
const spaces: List<Text> = [
  " ", "\t", "\u{a0}", "\u{1680}", "\u{2000}", "\u{2001}", "\u{2002}", "\u{2003}", "\u{2004}",
  "\u{2005}", "\u{2006}", "\u{2007}", "\u{2008}", "\u{2009}", "\u{200a}", "\u{202f}", "\u{205f}",
  "\u{3000}", "\u{200b}", "\u{feff}",
]

fn any_run(edit rng: Rng) -> Text {
  List.filled_by(1 + rng.below(3), _ => one_of(edit rng, spaces)).join("")
}

fn respaced(edit rng: Rng, text: Str) -> Text {
  text.split(' ').list().map(word => "{any_run(edit rng)}{word}").join("") + any_run(edit rng)
}

// Gives every person, class, subject and room two words, with this gap between them.
fn with_gaps(timetable: School, gap: Str) -> School {
  var spaced = copy timetable
  for _, edit person in spaced.staff {
    person.name = person.name.replace(" ", gap)
    for _, edit duty in person.week {
      lesson = duty.lesson() else continue
      duty = :teaching(Lesson {
        classes: lesson.classes.map(class => "Year{gap}{class}"),
        subject: "Higher{gap}{lesson.subject}",
        room: "Room{gap}{lesson.room.replace(" ", gap)}",
      })
    }
  }

  spaced
}

// Each row spaces its names, and "Not in", in a way of its own.
fn respaced_file(edit rng: Rng, file: Str) -> Text {
  rows = file.replace("\"", "").lines()
  spaced =
    rows[1..].map(row => row.split(',').list().map(cell => respaced(edit rng, cell)).join(","))
  "{rows[0]}\n{spaced.join("\n")}"
}

test "a file makes the same school however its names are spaced" (seed: u32) {
  var rng = random.new(seed)
  plain = with_gaps(random_school(edit rng), " ")
  (file, current) = (write_timetable(plain), each(school.empty(), plain))
  expect read_timetable(respaced_file(edit rng, file), current) == read_timetable(file, current)
}

test "a file matches the names that older records have, however those are spaced" (seed: u32) {
  var rng = random.new(seed)
  drawn = random_school(edit rng)
  (plain, older) = (with_gaps(drawn, " "), with_gaps(drawn, any_run(edit rng)))
  imported = read_timetable(respaced_file(edit rng, write_timetable(plain)), older)
  expect imported.staff.keys() == older.staff.keys()
  expect imported.current_staff() == older.current_staff()
  expect Set.of(imported.classes()) == Set.of(older.classes())
  expect Set.of(imported.rooms()) == Set.of(older.rooms())
  expect imported.subjects().all(subject => older.subjects().has(subject))
}

test "of two spacings in older records, a name means the one who is still on the staff" {
  (left, stayed) = each(("Ann  Lee", "Ann Lee"), ("Ann Lee", "Ann  Lee"))
  var timetable = school.empty()
  _ = timetable.hire(Person { name: left, has_left: true })
  id = timetable.hire(Person { name: stayed })

  typed = each(left, stayed)
  file = "Teacher,Day,Period,Class,Subject,Room\n{typed},,,,,"
  expect read_timetable(file, timetable).current_staff() == [id]
  expect timetable.find_or_hire(typed) == id and timetable.current_staff() == [id]
}

test "a file that's imported over both spacings gives all the lessons to one of them" {
  var timetable = school.empty()
  for name in each(["Ann  Lee", "Ann Lee"], ["Ann Lee", "Ann  Lee"]) {
    _ = timetable.hire(Person { name })
  }

  file = "Teacher,Day,Period,Class,Subject,Room\nAnn Lee,,,,,\nAnn  Lee,,,,,\nann lee,,,,,"
  imported = read_timetable(file, timetable)
  expect imported.current_staff().map(id => imported.name_of(id)) == ["Ann Lee"]
}

test "a room that's only on the site plan keeps its place, however it's spaced there" {
  var timetable = school.empty()
  timetable.plan.rooms["Old  hall"] = Place { square: Square { column: 0, row: 0 } }
  var known = Spellings(timetable)
  expect timetable.plan.rooms.has(known.lesson(["7A"], "PE", "Old hall").room)
}

test "what's typed finds the same names and reads the same, however it's spaced" (seed: u32) {
  var rng = random.new(seed)
  names: List<Text> = ["Joann Lee", "Ann Leeson", "Ann Lee", "Year 3", "Jo Back"]
  stored = names.map(name => respaced(edit rng, name))
  for typed in names + ["n Le", "Year 3 3", "Ann Lee 2 - 3 until 12 Mar", "Jo Back back Thu"] {
    spaced = respaced(edit rng, typed)
    expect search_by_name(spaced, [0, 1, 2, 3, 4], at => stored[at])
      == search_by_name(typed, [0, 1, 2, 3, 4], at => names[at])
    expect read_tick(spaced, stored, 6, monday, Set()) == read_tick(typed, names, 6, monday, Set())
  }
}
