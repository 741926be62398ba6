// The lists behind the tallies: every covered lesson, and every person's share of them.
import fields
import time { Date }
import ./book { Book }
import ./day { Day, in_order }
import ./school { School }
import ./tallies { Tallies, Term }

pub data Covered { date: Date, period: Int, lesson: Text, room: Text, cover: Text }
pub Covered is fields.Fields

pub data Share { name: Text, role: Text, count: Int }
pub Share is fields.Fields

pub fn covered_on(timetable: School, sheet: Day) -> List<Covered> {
  in_order(sheet.covers.keys()).map(session => Covered {
    date: sheet.date,
    period: session.period,
    lesson: session.lesson.title(),
    room: session.lesson.room,
    cover: timetable.name_of(sheet.covers[session]),
  })
}

pub fn covered_in(kept: Book, term: Term) -> List<Covered> {
  dates = kept.days.keys().filter(date => term.has(date)).sorted()
  dates.flat_map(date => covered_on(kept.timetable, kept.day(date)))
}

// Someone who has left is listed only if they covered in this term.
pub fn shares_in(kept: Book, term: Term) -> List<Share> {
  counts = Tallies(kept, term)
  var shares = List<Share>()
  for id, person in kept.timetable.staff {
    if person.has_left and counts.of(id) == 0 { continue }
    role = if person.has_left { "Has left" } else { person.role.label }
    shares.push(Share { name: person.name, role, count: counts.of(id) })
  }

  shares.sorted_by(share => share.name[..])
}
