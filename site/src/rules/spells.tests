import ./away { When }
import ./small_school { ann, half_term, march, small_school }

fn book_with(entry: Entry, marks: [(Int, When)]) -> Book {
  var kept = Book(small_school())
  for (day, when) in marks { kept.apply(march(day), entry.marking(when, true)) }
  kept
}

fn spell(kept: Book, entry: Entry, first: Int) -> List<Int> {
  spell_from(kept, entry, march(first)).map(date => Int(date.day))
}

test "a spell runs over a weekend, and ends at a day when they're in" {
  entry = each(Entry.person(ann), :class("7A"))
  kept = book_with(entry, [4, 5, 8, 10].map(day => (day, When.all_day)))
  expect spell(kept, entry, 4) == [4, 5, 8] and spell(kept, entry, 8) == [8]
  expect spell(kept, entry, 9) == []
  expect out_until(kept, entry, march(5)) == march(8)
  expect out_until(kept, entry, march(each(3, 8, 9, 10))) is none
}

test "a spell has just the same periods each day, however they were entered" {
  entry = Entry.person(ann)
  kept = book_with(entry, [
    (1, :all_day), (2, :between(1, 3)),
    (3, :between(1, 2)), (4, :during(2)), (4, :during(1)),
    (5, :all_day),
  ])
  expect spell(kept, entry, 1) == [1, 2] and spell(kept, entry, 3) == [3, 4]
}

test "a tick in a period that the day no longer has is no spell" {
  entry = Entry.person(ann)
  expect spell(book_with(entry, [(1, :during(4)), (2, :during(4))]), entry, 1) == []
}

test "a spell runs across a holiday, whatever was ticked in it" {
  entry = Entry.person(ann)
  var kept = book_with(entry, [(5, :all_day), (8, :all_day), (9, :during(1)), (15, :all_day)])
  kept.holidays.add(half_term)
  expect spell(kept, entry, 5) == [5, 15] and out_until(kept, entry, march(5)) == march(15)
}
