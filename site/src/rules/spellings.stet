// Classes, subjects and rooms are known by name, so "7a" has to become the "7A" that's already in
// use. Otherwise ticking one of them as away would miss the other's lessons.
import unicode
import ./school { Lesson, School, class_order }

pub type Spellings { known: Map<Text, Text> = Map() }

pub fn Spellings.new(timetable: School) -> Spellings {
  var spellings = Spellings {}
  for name in timetable.classes() + timetable.subjects() + timetable.rooms() {
    _ = spellings.of(name)
  }

  spellings
}

fn Spellings.of(edit self, typed: Str) -> Text {
  name = unicode.trim(typed)
  @known.get_or_insert(unicode.name_key(name), name)
}

// The classes are put in order, so that two people who teach together get equal lessons.
pub fn Spellings.lesson(edit self, classes: [Text], subject: Str, room: Str) -> Lesson {
  var names = Set<Text>()
  for class in classes { names.add(@of(class)) }

  Lesson {
    classes: names.keys().sorted_by(name => class_order(name)),
    subject: @of(subject),
    room: @of(room),
  }
}

// Reads "7A + 7B" or "7A, 7B" as two names.
pub fn split_names(text: Str) -> List<Text> {
  parts = text.replace("+", ",")
  parts.split(',').list().map(part => "{unicode.trim(part)}").filter(name => not name.is_empty())
}

expect split_names(" 7A+7B, 10/x ,") == ["7A", "7B", "10/x"]
