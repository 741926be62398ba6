// A rough plan of the site, on squared paper, for estimating how far people have to walk.
pub const columns = 16
pub const rows = 8
pub const metres_per_square = 10
pub const metres_per_flight = 20

// Someone who had no lesson in the period before is taken to start from here.
pub const staff_room = "Staff room"

pub type Floor = Int where 0 <= it <= 9, "Enter a floor from 0 to 9."

pub data Square { column: Int, row: Int } where 0 <= column < columns and 0 <= row < rows
pub data Place { square: Square, floor: Floor = 0 }
pub data Plan { rooms: Map<Text, Place> = Map() }

pub fn Plan.room_at(self, square: Square) -> Text? {
  for room, place in @rooms {
    if place.square == square { return room }
  }

  none
}

pub fn Plan.move_room(edit self, room: Str, square: Square) {
  @rooms.get_or_insert(room, Place { square }).square = square
}

// People follow corridors, so a walk goes along the squares and never across them. It's none if
// either room isn't on the plan.
pub fn Plan.metres(self, from: Str, to: Str) -> Int? {
  if from == to { return 0 }
  (start, end) = (try @rooms.get(from), try @rooms.get(to))
  squares =
    (start.square.column - end.square.column).abs() + (start.square.row - end.square.row).abs()
  squares * metres_per_square + (start.floor - end.floor).abs() * metres_per_flight
}

// As much of a room's name as fits in its square. A word with a number in it tells rooms apart
// best.
pub fn short_label(room: Str) -> Text {
  words = room.split(' ').list()
  word = words.last_where(it => it.bytes.any(byte => byte.is_digit())) else room
  word.first_bytes(5).trim()
}

expect ["M1", "Room 214", "Staff room"].map(room => short_label(room)) == ["M1", "214", "Staff"]

test "a walk counts the squares each way, and the stairs" {
  var plan = Plan {}
  plan.rooms["A1"] = Place { square: Square { column: 1, row: 5 } }
  plan.rooms["B1"] = Place { square: Square { column: 4, row: 1 }, floor: 2 }
  expect plan.metres("A1", "B1") == 110 and plan.metres("B1", "A1") == 110
  expect plan.metres("A1", "Hut") is none and plan.metres("Hut", "Hut") == 0
}
