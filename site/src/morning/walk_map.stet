// A small site plan, with one person's walk to the lesson drawn on it.
import ../office
import ../rules/offers { Offer }
import ../rules/plan { Square, short_label }

const side = 20

fn centre(square: Square) -> (Int, Int) {
  (square.column * side + side / 2, square.row * side + side / 2)
}

pub view WalkMap(offer: Offer, to: Str) {
  rooms = office.timetable.plan.rooms
  from = offer.comes_from
  start = rooms.get(from) else return
  end = rooms.get(to) else return
  (x1, y1) = centre(start.square)
  (x2, y2) = centre(end.square)

  <figure class="walk-map">
    <svg viewBox="0 0 {plan.columns * side} {plan.rows * side}" aria-hidden="true">
      for room, place in rooms if room != from and room != to {
        <Room name={room} square={place.square}/>
      }
      <polyline points="{x1},{y1} {x1},{y2} {x2},{y2}"/>
      <Room name={from} square={start.square} class="start"/>
      <Room name={to} square={end.square} class="goal"/>
    </svg>
    <figcaption>
      if from == to { "{offer.name} is already in {to}" } else { "{offer.name}: {from} to {to}" }
      if start.floor < end.floor { ", upstairs" } else if start.floor > end.floor { ", downstairs" }
    </figcaption>
  </figure>
}

view Room(name: Str, square: Square, ...g) {
  (x, y) = centre(square)
  half = side / 2 - 1

  <g ...>
    <rect x={x - half} y={y - half} width={2 * half} height={2 * half} rx="3"/>
    <text x={x} y={y}>{short_label(name)}</text>
  </g>
}
