// The timetable as a CSV file, with a row for each period in which someone isn't free.
import csv
import unicode
import ./names { is_same_name, single_spaced }
import ./school { Duty, Period, School, Slot, max_periods }
import ./school_days { weekday_name, weekdays }
import ./spellings { Spellings, split_names }

const headings: List<Text> = ["Teacher", "Day", "Period", "Class", "Subject", "Room"]

pub data FileProblem { message: Text }

data Row {
  number: Int,
  teacher: Text,
  day: Text,
  period: Text,
  class: Text,
  subject: Text,
  room: Text,
}

fn Row.problem(self, reason: Str) -> FileProblem {
  FileProblem { message: "Row {@number}: {reason}" }
}

// Returns the school with the file's timetable in place of its own. People are matched by name. A
// teacher who isn't in the file has left, but a substitute stays as they were.
pub fn read_timetable(text: Str, current: School) -> School fails FileProblem {
  // Nobody is forgotten, or the cover that they gave would be missing from the list of tallies.
  claim if succeeds {
    every id, _ in current.staff { result.staff.has(id) }
  }

  rows = read_rows(text) catch csv.ParseError(error) {
    fail FileProblem { message: "Line {error.line}: {error.kind.message()}." }
  }

  if rows.is_empty() {
    fail FileProblem { message: "There are no rows under the headings." }
  }

  var revised = copy current, known = Spellings(current)
  if current.staff.is_empty() { revised.period_count = 1 }
  ids = Map.of(
    Set.of(rows.map(row => row.teacher)).keys(),
    name => (name, revised.find_or_hire(name)),
  )

  // The file gives the whole week of those who are in it, and says nothing of the others.
  listed = Set.of(ids.values())
  for id, edit person in revised.staff {
    if listed.has(id) {
      person.week.clear()
    } else if person.role == :teacher {
      person.has_left = true
    }
  }

  for row in rows {
    if "{row.day}{row.period}{row.class}{row.subject}".is_empty() { continue }
    slot = read_slot(row)
    duty = combine(revised.duty(ids[row.teacher], slot), read_duty(row, edit known), edit known)
      else fail row.problem("{row.teacher} already has something else in that period.")
    revised.staff[ids[row.teacher]].set_duty(slot, duty)
    revised.period_count = max(revised.period_count, slot.period)
  }

  for id, edit person in revised.staff {
    if not listed.has(id) {
      person.lengthen_days(current.period_count, revised.period_count)
    }
  }

  revised
}

fn read_rows(text: Str) -> List<Row> {
  separator = csv.guess_separator(text)
  repaired = csv.repair(text, separator)
  var reader = csv.named_reader(repaired, separator), rows = List<Row>()
  reader.rename_columns(name => name.trim().lower_ascii())
  if headings.first_where(heading => not reader.names.has(heading.lower_ascii())) is some(missing) {
    fail FileProblem { message: "The first row has no “{missing}” heading." }
  }

  week_heading = copy reader.names.first_where(name => is_same_name(name, "Week"))
  var first_week = ""
  while reader.next() {
    if reader.row.all(cell => cell.is_blank()) { continue }
    week = if week_heading is some(heading) { cell_under(reader, heading) } else { "" }
    if first_week.is_empty() { first_week = week }
    if not week.is_empty() and not is_same_name(week, first_week) {
      fail FileProblem {
        message: "The timetable holds one week, but the Week column has both “{first_week}” and “{week}”.",
      }
    }

    [teacher, day, period, class, subject, room] =
      headings.map(heading => cell_under(reader, heading)) else panic("there are six headings")
    row = Row { number: reader.row_number, teacher, day, period, class, subject, room }
    if teacher.is_empty() { fail row.problem("the teacher's name is missing.") }
    rows.push(row)
  }

  rows
}

fn cell_under(reader: csv.Reader, heading: Str) -> Text {
  single_spaced(csv.unescape_formula(unicode.trim(reader.get(heading.lower_ascii()) else "")))
}

fn read_slot(row: Row) -> Slot {
  typed = row.day.lower_ascii()
  weekday = weekdays.first_where(
    it => typed.size >= 2 and weekday_name(it).lower_ascii().starts_with(typed)
  ) else fail row.problem("“{row.day}” isn't a day from Monday to Friday.")
  period = Period.of(row.period.to_int() else 0)
    else fail row.problem("“{row.period}” isn't a period from 1 to {max_periods}.")
  Slot { weekday, period }
}

table duty_named(subject: Str) -> Duty? {
  "planning" or "ppa" => :planning
  "not in" or "off"   => :off
  "free"              => :free
  else                => none
}

fn read_duty(row: Row, edit known: Spellings) -> Duty {
  (classes, named) = (split_names(row.class), duty_named(row.subject.lower_ascii()))
  if classes.is_empty() {
    return named
      else fail row.problem("with no class, the subject has to be Planning, Not in or Free.")
  }

  // It could be this teacher's own planning time, or a class that they take during someone else's.
  if named is some(:planning | :off) {
    fail row.problem("“{row.subject}” isn't a lesson. Clear the class, or give the subject taught.")
  }

  if row.subject.is_empty() or row.room.is_empty() {
    fail row.problem("a lesson needs a subject and a room.")
  }

  :teaching(known.lesson(classes, row.subject, row.room))
}

// A lesson for several classes may have a row for each. Any other two duties clash.
fn combine(earlier: Duty, added: Duty, edit known: Spellings) -> Duty? {
  if earlier is :free or earlier == added { return added }
  (first, second) = (try earlier.lesson(), try added.lesson())
  if first.subject != second.subject or first.room != second.room { return none }
  :teaching(known.lesson(first.classes + second.classes, first.subject, first.room))
}

pub fn write_timetable(timetable: School) -> Text {
  var out = csv.Writer.for_people(',')
  out.write_row(headings)
  slots = weekdays.flat_map(weekday => timetable.periods().map(period => Slot { weekday, period }))
  for id in timetable.current_staff() {
    name = timetable.name_of(id)
    busy = slots.filter(slot => timetable.duty(id, slot) != :free)
    if busy.is_empty() { out.write_row([name, "", "", "", "", ""]) }
    for slot in busy {
      out.write_row(
        [name, "{weekday_name(slot.weekday)}", "{slot.period}"]
          + duty_cells(timetable.duty(id, slot))
      )
    }
  }

  out.take_text()
}

fn duty_cells(duty: Duty) -> List<Text> {
  match duty {
    :teaching(lesson) => [lesson.class_names(), lesson.subject, lesson.room]
    :planning => ["", "Planning", ""]
    :off => ["", "Not in", ""]
    :free => ["", "Free", ""]
  }
}
