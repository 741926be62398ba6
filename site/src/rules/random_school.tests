// Schools of many shapes, and edits to them. They have few classes, subjects and rooms, so that
// people often teach together, match a subject or are freed.
import random { Rng }
import ./plan { Place, Square }
import ./school { Duty, Lesson, Period, Person, School, Slot, max_periods }

pub const classes: List<Text> = ["7A", "7B", "8A", "10A"]
const subjects: List<Text> = ["Art", "Maths", "maths", "Music", "PE"]
const rooms: List<Text> = ["Staff room", "A1", "M1", "M2", "Gym"]

pub fn one_of<T: Copy>(edit rng: Rng, choices: [T]) -> T { choices[rng.below(choices.size)] }

pub fn any_period(edit rng: Rng, timetable: School) -> Period {
  1 + rng.below(timetable.period_count)
}

pub fn random_school(edit rng: Rng) -> School {
  var made = School {
    name: "Any School",
    period_count: one_of(edit rng, [1, 2, 3, 3, 4, 6, max_periods]),
  }

  for _ in 0..2 + rng.below(11) { hire(edit rng, edit made) }
  for _ in 0..8 { place_a_room(edit rng, edit made) }
  made
}

pub fn edit_at_random(edit rng: Rng, edit timetable: School, weekday: Int) {
  id = one_of(edit rng, timetable.staff.keys())
  match rng.below(12) {
    0 => hire(edit rng, edit timetable)
    1 => place_a_room(edit rng, edit timetable)
    2 => timetable.staff[id].name = "Mx {timetable.staff[id].name}"
    3 => timetable.period_count =
      (timetable.period_count + one_of(edit rng, [-1, 1])).clamp(1, max_periods)
    4 | 5 => timetable.staff[id].has_left = not timetable.staff[id].has_left
    else => {
      slot = Slot { weekday, period: any_period(edit rng, timetable) }
      duty = any_duty(edit rng, timetable, slot, "Art")
      timetable.staff[id].set_duty(slot, duty)
    }
  }
}

// About half of that day's lessons move, so some that were taught together part, and others join.
pub fn change_rooms(edit rng: Rng, edit timetable: School, weekday: Int) {
  for _, edit person in timetable.staff {
    for slot, edit duty in person.week {
      if slot.weekday == weekday and copy duty is :teaching(lesson) and rng.chance(0.5) {
        duty = :teaching(Lesson { ..lesson, room: one_of(edit rng, rooms) })
      }
    }
  }
}

fn hire(edit rng: Rng, edit timetable: School) {
  var person = Person { name: "Person {timetable.staff.size}" }
  if rng.chance(0.25) { person.role = :substitute }
  if rng.chance(0.5) { person.other_subjects.push(one_of(edit rng, subjects)) }

  subject = one_of(edit rng, subjects)
  for weekday in 1..=5 {
    for period in timetable.periods() {
      if person.role == :substitute and rng.chance(0.9) { continue }
      slot = Slot { weekday, period }
      person.set_duty(slot, any_duty(edit rng, timetable, slot, subject))
    }
  }

  _ = timetable.hire(person)
}

fn any_duty(edit rng: Rng, timetable: School, slot: Slot, subject: Text) -> Duty {
  match rng.below(10) {
    0..=2 => :free
    3 => one_of(edit rng, [Duty.planning, :off])
    4 | 5 if not timetable.staff.is_empty() =>
      timetable.duty(one_of(edit rng, timetable.staff.keys()), slot)
    else => {
      count = one_of(edit rng, [1, 1, 2])
      :teaching(Lesson {
        classes: rng.sample(classes, count),
        subject,
        room: one_of(edit rng, rooms),
      })
    }
  }
}

fn place_a_room(edit rng: Rng, edit timetable: School) {
  square = Square { column: rng.below(plan.columns), row: rng.below(plan.rows) }
  timetable.plan.rooms[one_of(edit rng, rooms)] = Place { square, floor: rng.below(3) }
}
