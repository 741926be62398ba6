// The stored timetable: who works at the school, and what each of them does in each period.
import json { Json }
import time { TimeOfDay }
import ./facts { duty_in }
import ./names { is_same_name, is_single_spaced, name_key }
import ./plan { Plan }
import ./school_days { weekdays }

pub const max_periods = 16

pub type Period = Int where 1 <= it <= max_periods

pub type StaffId = distinct Int

// `weekday` is 1 for Monday.
pub data Slot { weekday: Int, period: Period }

// Teachers who have equal lessons in the same slot are teaching it together.
pub data Lesson { classes: List<Text>, subject: Text, room: Text }

pub type Duty = free | planning | off | teaching(Lesson)

pub table Role | label: Str {
  teacher      | "Teacher"
  substitute   | "Substitute"
}

// A slot that isn't in `week` is free. Someone who leaves is kept, so that the cover they gave
// still has a name.
pub data Person {
  name: Text,
  role: Role = :teacher,
  other_subjects: List<Text> = [],
  week: Map<Slot, Duty> = Map(),
  has_left: Bool = false,
}

// Someone as the page showed them. Their id isn't enough to keep, since a backup or a fresh start
// gives it to somebody else.
pub data ShownPerson { id: StaffId, name: Text }

// `bells` has the time at which a period starts, for those that have been given one.
pub data School {
  name: Text,
  period_count: Period = 6,
  bells: Map<Period, TimeOfDay> = Map(),
  staff: Map<StaffId, Person> = Map(),
  plan: Plan = Plan {},
}

pub School is Json

pub fn empty() -> School { School { name: "Our school" } }

pub fn Lesson.class_names(self) -> Text { @classes.join(" + ") }

pub fn Lesson.title(self) -> Text { "{@class_names()} {@subject}" }

pub fn Duty.lesson(self) -> Lesson? {
  if self is :teaching(lesson) { lesson } else { none }
}

pub fn Person.lessons(self) -> List<Lesson> { @week.filter_map((_, duty) => duty.lesson()) }

// The subjects that they're timetabled for, and any others that they can teach.
pub fn Person.subjects(self) -> List<Text> {
  claim every _, duty in @week {
    if duty is :teaching(lesson) { result.has(lesson.subject) }
  }

  claim every subject in @other_subjects { result.has(subject) }
  claim every subject in result {
    @other_subjects.has(subject)
      or any _, duty in @week { duty is :teaching(lesson) and lesson.subject == subject }
  }

  Set.of(@lessons().map(lesson => lesson.subject) + @other_subjects).keys()
}

// The room that they teach in most.
pub fn Person.usual_room(self) -> Text? {
  rooms = @lessons().map(lesson => lesson.room)
  rooms.min_by(room => -rooms.count(other => other == room))
}

pub fn Person.set_duty(edit self, slot: Slot, duty: Duty) {
  if duty is :free { @week.swap_remove(slot) } else { @week[slot] = duty }
}

// Call this when the day gains periods. On a day when they have no lesson and no free period, they
// go on as they ended it, so that they aren't offered for cover on their day off.
pub fn Person.lengthen_days(edit self, from: Period, to: Period) {
  for weekday in weekdays {
    last = copy (@week.get(Slot { weekday, period: from }) else continue)
    duties = List.filled_by(from, index => @week.get(Slot { weekday, period: index + 1 }))
    if not duties.all(duty => duty is some(:planning | :off)) { continue }
    for period in from + 1..=to { @set_duty(Slot { weekday, period }, last) }
  }
}

pub fn School.set_period_count(edit self, count: Period) {
  for _, edit person in @staff { person.lengthen_days(@period_count, count) }
  @period_count = count
}

pub fn School.periods(self) -> List<Period> {
  claim every period: Period { result.has(period) == (period <= @period_count) }

  List.filled_by(@period_count, index => index + 1)
}

pub fn School.duty(self, id: StaffId, slot: Slot) -> Duty {
  person = @staff.get(id) else return :off
  if person.has_left { return :off }
  person.week.get(slot) else :free
}

pub fn School.name_of(self, id: StaffId) -> Text {
  claim if @staff.get(id) is some(person) { result == person.name }

  @staff.get(id)?.name else "Someone unknown"
}

pub fn School.as_shown(self, id: StaffId) -> ShownPerson { ShownPerson { id, name: @name_of(id) } }

pub fn School.still_has(self, who: ShownPerson) -> Bool { @staff.get(who.id)?.name == who.name }

// Finds someone by name, even if they have left. Older records may have two whose names are spaced
// differently, and then one who is still here comes first, and next a single-spaced one.
pub fn School.find(self, name: Str) -> StaffId? {
  namesakes = @staff.keys().filter(id => is_same_name(@staff[id].name, name))
  namesakes.min_by(id => (@staff[id].has_left, not is_single_spaced(@staff[id].name)))
}

pub fn School.hire(edit self, take person: Person) -> StaffId {
  // Someone new never takes over another person's place, or with it their tally.
  claim not (old @staff).has(result)

  id = StaffId((@staff.map((other, _) => Int(other)).max() else 0) + 1)
  @staff[id] = person
  id
}

// Someone who had left comes back under their old id, and so with their old tally, but with an
// empty week.
pub fn School.find_or_hire(edit self, name: Str) -> StaffId {
  // Adding a name changes nobody's lessons. One that came with it would seem to have an adult
  // while its real teacher was absent.
  claim every id: StaffId {
    every slot: Slot {
      duty_in(self, id, slot).lesson() == duty_in(old self, id, slot).lesson()
    }
  }

  // Whoever is added is on the staff, and those who were there already keep their whole week.
  claim @staff.get(result) is some(added) and not added.has_left
  claim every id, person in old @staff { person.has_left or @staff.get(id) == person }

  id = @find(name) else return @hire(Person { name })
  edit person = @staff[id]
  if person.has_left { person.week.clear() }
  person.has_left = false
  id
}

// Everyone who still works here, in order of name.
pub fn School.current_staff(self) -> List<StaffId> {
  ids = @staff.filter_map((id, person) => if person.has_left { none } else { id })
  ids.sorted_by(id => name_key(@name_of(id)))
}

pub fn School.lessons(self) -> List<Lesson> {
  var lessons = List<Lesson>()
  for _, person in @staff {
    if not person.has_left { lessons.append(person.lessons()) }
  }

  lessons
}

pub fn School.last_period_taught(self) -> Period {
  var last: Period = 1
  for id, person in @staff {
    for slot, _ in person.week {
      if @duty(id, slot) is :teaching(_) { last = max(last, slot.period) }
    }
  }

  last
}

pub fn School.classes(self) -> List<Text> {
  Set.of(@lessons().flat_map(lesson => lesson.classes)).keys().sorted_by(name => class_order(name))
}

pub fn School.subjects(self) -> List<Text> {
  Set.of(@lessons().map(lesson => lesson.subject)).keys().sorted()
}

pub fn School.rooms(self) -> List<Text> {
  Set.of(["{plan.staff_room}"] + @lessons().map(lesson => lesson.room).sorted()).keys()
}

// A key that sorts classes by their year, so that 7A comes before 10A.
pub fn class_order(name: Str) -> (Int, Text) {
  (name.bytes.count(byte => byte.is_digit()), name.lower_ascii())
}
