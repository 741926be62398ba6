// A small site plan, with one person's walk to the lesson drawn on it.
import ../office
import ../rules/offers { Offer }
import ../rules/plan { Square, short_label }

const side = 20

fn centre(square: Square) -> (Int, Int) {
  (square.column * side + side / 2, square.row * side + side / 2)
}

pub view WalkMap(offer: Offer, to: Str) {
  rooms = office.timetable.plan.rooms
  from = offer.comes_from
  start = rooms.get(from) else return
  end = rooms.get(to) else return

  <figure class="walk-map">
    <svg viewBox="0 0 {plan.columns * side} {plan.rows * side}" aria-hidden="true">
      for room, place in rooms if room != from and room != to {
        <Room name={room} square={place.square}/>
      }
      if from != to { <Route start={start.square} end={end.square}/> }
      <Room name={from} square={start.square} class="start"/>
      <Room name={to} square={end.square} class="goal"/>
    </svg>
    <figcaption>
      if from == to { "{offer.name} is already in {to}" } else { "{offer.name}: {from} to {to}" }
      if start.floor < end.floor { ", upstairs" } else if start.floor > end.floor { ", downstairs" }
    </figcaption>
  </figure>
}

// The line runs between the squares, as a corridor would, so that it crosses no room's name.
view Route(start: Square, end: Square) {
  (x1, y1) = centre(start)
  (x2, y2) = centre(end)
  corner_x = if x2 < x1 { x1 - side / 2 } else { x1 + side / 2 }
  corner_y = if y1 < y2 { y2 - side / 2 } else { y2 + side / 2 }

  <polyline points="{corner_x},{y1} {corner_x},{corner_y} {x2},{corner_y}"/>
}

view Room(name: Str, square: Square, ...g) {
  (x, y) = centre(square)
  half = side / 2 - 1

  <g ...>
    <rect x={x - half} y={y - half} width={2 * half} height={2 * half} rx="3"/>
    <text x={x} y={y}>{short_label(name)}</text>
  </g>
}
