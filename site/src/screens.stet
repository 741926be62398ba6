// Which screen is showing.
pub table Screen | title: Str       | keys: Str {
  morning        | "Cover"          | "g c"
  papers         | "Notice & slips" | "g n"
  ahead          | "Days ahead"     | "g d"
  tallies        | "Term tallies"   | "g t"
  timetable      | "Timetable"      | "g w"
  school         | "School"         | "g s"
}

pub var showing = Screen.morning

pub fn show(screen: Screen) { @showing = screen }
