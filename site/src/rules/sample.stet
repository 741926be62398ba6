// A made-up school with a few weeks behind it, so that there's something to try on the first visit.
import random
import time { Date, TimeOfDay }
import ./book { Book }
import ./plan { Place, Square, staff_room }
import ./school { Lesson, Period, Person, School, Slot, StaffId }
import ./school_days { first_school_day_from, is_school_day, weekdays }

const classes = ["7A", "8A", "9A", "10A", "11A", "7B", "8B", "9B", "10B", "11B"]
const bells = [(8, 50), (9, 45), (11, 0), (11, 55), (13, 35), (14, 30)]
const days_of_history = 21

// Each subject has two teachers. After the room come its column, row and floor on the plan.
const teachers = [
  ("Amara Okafor", "Maths", "M1", 1, 1, 0),
  ("Tom Whitlock", "Maths", "M2", 2, 1, 0),
  ("Helen Marsh", "English", "E1", 1, 2, 0),
  ("Daniel Reyes", "English", "E2", 2, 2, 0),
  ("Priya Nair", "Science", "S1", 12, 1, 0),
  ("Callum Fraser", "Science", "S2", 13, 1, 0),
  ("Ruth Adler", "History", "H1", 3, 1, 1),
  ("Idris Bello", "History", "H2", 3, 2, 1),
  ("Marek Nowak", "Geography", "G1", 7, 1, 1),
  ("Fiona Doyle", "Geography", "G2", 8, 1, 1),
  ("Sylvie Caron", "French", "F1", 7, 2, 0),
  ("Owen Pryce", "French", "F2", 8, 2, 0),
  ("Yuki Tanaka", "Art", "A1", 2, 5, 0),
  ("Ben Castell", "Art", "A2", 3, 5, 0),
  ("Grace Mensah", "Music", "U1", 2, 6, 0),
  ("Leo Rossi", "Music", "U2", 3, 6, 0),
  ("Nadia Karim", "Computing", "C1", 12, 2, 1),
  ("Wei Zhang", "Computing", "C2", 13, 2, 1),
  ("Jess Holloway", "PE", "Gym", 13, 6, 0),
  ("Kofi Asante", "PE", "Hall", 14, 6, 0),
]

// A name, a subject, and the weekday on which they can't come.
const substitutes = [("Eileen Burke", "English", 5), ("Victor Lund", "Science", 3)]

// The coming morning has its absences ticked, and no cover yet.
pub fn sample_book(today: Date) -> Book {
  morning = first_school_day_from(today, Set())
  term_start = (morning.plus_days(-days_of_history) else morning).monday()

  var kept = Book(sample_school(), is_sample: true)
  kept.term_starts.add(term_start)
  for index, date in term_start.through(morning) {
    if date < morning and is_school_day(date, kept.holidays) {
      add_past_day(edit kept, date, index)
    }
  }

  for name in ["Amara Okafor", "Callum Fraser", "Helen Marsh"] {
    id = kept.timetable.find(name) else panic("they are among the teachers")
    kept.apply(morning, :mark_absent(id, :all_day))
  }

  kept.apply(morning, :send_away("8A", :all_day))
  kept.apply(morning, :send_away("8B", :all_day))
  kept
}

// The school that's started by naming the sample.
pub fn book_named(name: Text, sample: School) -> Book {
  claim result.timetable.staff.is_empty() and result.days.is_empty() and not result.is_sample
  claim result.timetable.name == name and result.timetable.period_count == sample.period_count
  claim every period: Period {
    period > sample.period_count or result.timetable.bells.get(period) == sample.bells.get(period)
  }

  showing = sample.bells.filter((period, _) => period <= sample.period_count)
  Book(School { name, period_count: sample.period_count, bells: showing })
}

fn add_past_day(edit kept: Book, date: Date, index: Int) {
  for stride in [3, 7] {
    kept.apply(date, :mark_absent(StaffId((index + 1) * stride % teachers.size + 1), :all_day))
  }

  var chance = random.new(u64(index))
  for session in kept.day(date).gaps(kept.timetable) {
    sheet = kept.day(date)
    free = kept.timetable.staff.keys().filter(id => sheet.can_cover(kept.timetable, id, session))
    if not free.is_empty() {
      kept.apply(date, :assign(session, free[chance.below(free.size)]))
    }
  }
}

pub fn sample_school() -> School {
  var made = School { name: "Alder Vale School", period_count: bells.size }
  for index, (hour, minute) in bells {
    made.bells[index + 1] = TimeOfDay { hour, minute, second: 0, ms: 0 }
  }

  made.plan.rooms[staff_room] = Place { square: Square { column: 7, row: 5 } }
  for index, (name, subject, room, column, row, floor) in teachers {
    made.plan.rooms[room] = Place { square: Square { column, row }, floor }
    _ = made.hire(teacher(index, name, subject, room))
  }

  for (name, subject, weekday) in substitutes {
    var person = Person { name, role: :substitute, other_subjects: [subject] }
    for period in made.periods() { person.set_duty(Slot { weekday, period }, :off) }
    _ = made.hire(person)
  }

  made
}

// The classes rotate through the subjects, so none is ever in two places. A subject's first teacher
// takes the A classes, and its second takes the B classes.
fn teacher(index: Int, name: Str, subject: Str, room: Str) -> Person {
  var person = Person { name }, spare_count = index
  for weekday in weekdays {
    for period in 1..=bells.size {
      slot = Slot { weekday, period }
      position = (index / 2 + 3 * (weekday * bells.size + period)) % classes.size
      if position / 5 == index % 2 {
        person.set_duty(slot, :teaching(Lesson { classes: [classes[position]], subject, room }))
      } else {
        spare_count += 1
        if spare_count % 3 == 0 { person.set_duty(slot, :planning) }
      }
    }
  }

  person
}

test "every class has exactly one lesson in every slot" {
  made = sample_school()
  slot = Slot { weekday: each(1..=5), period: each(1..=6) }
  lessons = made.current_staff().filter_map(id => made.duty(id, slot).lesson())
  expect lessons.flat_map(lesson => lesson.classes).sorted() == made.classes().sorted()
}
