// A school that's small enough to work out every answer by hand. This is its Monday.
//
//          Period 1            Period 2            Period 3
//   Ann    7A Maths, M1        8A Maths, M1        free
//   Ben    8A Art, A1          planning            7A + 8A Games, Gym
//   Cat    free                7A Maths, M2        7A + 8A Games, Gym
//   Dev    planning            free                10A Art, A1
//   Sue    free                free                off          (a substitute, who can teach Art)
//
// On Tuesday there's just Ann's first lesson. The Gym isn't on the site plan.
import time { Date, TimeOfDay }
import ./holidays { Holiday }
import ./plan { Place, Square }
import ./school { Duty, Lesson, Person, School, Slot, StaffId }

pub const ann = StaffId(1)
pub const ben = StaffId(2)
pub const cat = StaffId(3)
pub const dev = StaffId(4)
pub const sue = StaffId(5)

pub const monday = Date { year: 2027, month: 3, day: 1 }
pub const tuesday = Date { year: 2027, month: 3, day: 2 }

pub fn march(day: Int) -> Date { Date.of(2027, 3, day) else panic("it's in March") }

pub const half_term = Holiday { first: march(8), last: march(12) }

pub const maths_7a = Lesson { classes: ["7A"], subject: "Maths", room: "M1" }
pub const maths_8a = Lesson { classes: ["8A"], subject: "Maths", room: "M1" }
pub const art_8a = Lesson { classes: ["8A"], subject: "Art", room: "A1" }
pub const games = Lesson { classes: ["7A", "8A"], subject: "Games", room: "Gym" }

fn on_monday(name: Str, duties: [Duty]) -> Person {
  var person = Person { name }
  for index, duty in duties {
    person.set_duty(Slot { weekday: 1, period: index + 1 }, duty)
  }

  person
}

pub fn small_school() -> School {
  cats_maths = Lesson { ..maths_7a, room: "M2" }
  art_10a = Lesson { ..art_8a, classes: ["10A"] }

  var school = School { name: "Small School", period_count: 3 }
  school.staff[ann] = on_monday("Ann", [:teaching(maths_7a), :teaching(maths_8a), :free])
  school.staff[ben] = on_monday("Ben", [:teaching(art_8a), :planning, :teaching(games)])
  school.staff[cat] = on_monday("Cat", [:free, :teaching(cats_maths), :teaching(games)])
  school.staff[dev] = on_monday("Dev", [:planning, :free, :teaching(art_10a)])
  school.staff[sue] = Person {
    ..on_monday("Sue", [:free, :free, :off]),
    role: :substitute,
    other_subjects: ["Art"],
  }

  school.staff[ann].set_duty(Slot { weekday: 2, period: 1 }, :teaching(maths_7a))
  for period in school.periods() {
    school.bells[period] = TimeOfDay { hour: 8 + period, minute: 0, second: 0, ms: 0 }
  }

  for (room, column, row) in [("Staff room", 0, 0), ("M1", 3, 0), ("M2", 4, 0), ("A1", 1, 4)] {
    school.plan.rooms[room] = Place { square: Square { column, row } }
  }

  school
}
