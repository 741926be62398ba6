// Classes, subjects and rooms are known by name, so "7a" has to become the "7A" that's already in
// use. Otherwise ticking one of them as away would miss the other's lessons.
import ./names { is_single_spaced, name_key, single_spaced }
import ./school { Lesson, School, class_order }

pub type Spellings { known: Map<Text, Text> = Map() }

// A stored name keeps its spaces, since ticks, cover and the site plan are filed under it. If older
// records have it spaced in two ways, the single-spaced one is used.
pub fn Spellings.new(timetable: School) -> Spellings {
  stored = timetable.classes() + timetable.subjects() + timetable.rooms()
  var spellings = Spellings {}
  for name in stored.sorted_by(it => not is_single_spaced(it)) + timetable.plan.rooms.keys() {
    _ = spellings.known.get_or_insert(name_key(name), name)
  }

  spellings
}

pub fn Spellings.of(edit self, typed: Str) -> Text {
  @known.get_or_insert(name_key(typed), single_spaced(typed))
}

// The classes are put in order, so that two people who teach together get equal lessons.
pub fn Spellings.lesson(edit self, classes: [Text], subject: Str, room: Str) -> Lesson {
  var names = Set<Text>()
  for class in classes { names.add(@of(class)) }

  Lesson {
    classes: names.keys().sorted_by(name => class_order(name)),
    subject: @of(subject),
    room: @of(room),
  }
}

// Reads "7A + 7B" or "7A, 7B" as two names.
pub fn split_names(text: Str) -> List<Text> {
  parts = text.replace("+", ",")
  parts.split(',').list().map(part => single_spaced(part)).filter(name => not name.is_empty())
}

expect split_names(" 7A+7B, 10/x ,") == ["7A", "7B", "10/x"]
