// How the names of people, classes, subjects and rooms are compared. Any run of spaces counts as
// one. Older records may hold such runs, so a stored name goes through here as a typed one does.
import text_search
import unicode

// Unicode doesn't count these two as white space, since they have no width.
fn is_any_space(char: Char) -> Bool { char.is_space() or char is ('\u{200b}' | '\u{feff}') }

// Makes each space an ordinary one, and drops none, so it suits text that's still being typed.
pub fn with_plain_spaces(text: Str) -> Text {
  unicode.split_where(text, char => is_any_space(char)).join(" ")
}

// The words of the text, with one space between each.
pub fn single_spaced(text: Str) -> Text {
  unicode.split_where(text, char => is_any_space(char)).filter(word => word != "").join(" ")
}

expect single_spaced("\u{feff} Ann \u{a0}\n van\u{200b}Lee\t") == "Ann van Lee"

pub fn is_single_spaced(name: Str) -> Bool { name == single_spaced(name) }

pub fn name_key(name: Str) -> Text { unicode.name_key(single_spaced(name)) }

pub fn is_same_name(a: Str, b: Str) -> Bool { a == b or name_key(a) == name_key(b) }

// It overlooks capitals and accents too.
pub fn name_contains(name: Str, part: Str) -> Bool {
  text_search.contains(single_spaced(name), single_spaced(part))
}
