// The site plan, on which a room is moved by choosing it and then an empty square.
import extra/data_table/cells { Cell }
import ../autosave { autosave }
import ../office
import ../rules/plan { Floor, Square, short_label }
import ../timetable_edits

const last_cell = Cell { line: plan.rows - 1, column: plan.columns - 1 }

var chosen: Text? = none
var cursor = Cell { line: 0, column: 0 }

live placed = office.timetable.plan.rooms
live unplaced = office.timetable.rooms().filter(room => not @placed.has(room))

// With nothing chosen it's the next room that has no place, so a new plan takes one click a room.
live in_hand: Text? = if @chosen is some(room) and (@placed.has(room) or @unplaced.has(room)) {
  room
} else {
  @unplaced.first()
}

fn press_square(square: Square) {
  @cursor = Cell { line: square.row, column: square.column }
  occupant = copy office.timetable.plan.room_at(square)
  if occupant is none and copy @in_hand is some(room) {
    timetable_edits.edit_timetable(it => it.plan.move_room(room, square))
  }

  @chosen = if occupant == @chosen { none } else { occupant }
}

fn move_cursor(key: KeyEvent) {
  move = cells.move_for(key.key, key.ctrl or key.meta, false) else return
  key.prevent_default()
  @cursor = @cursor.after(move, last_cell, plan.rows)
  Window.focus("plan-cursor")
}

fn set_floor(room: Str, typed: Str) {
  floor = Floor.of(typed.to_int() else return) else return
  timetable_edits.edit_timetable(it => if edit it.plan.rooms.get(room) is some(place) {
    place.floor = floor
  })
}

fn take_off(room: Str) {
  timetable_edits.edit_timetable(it => it.plan.rooms.retain((name, _) => name != room))
}

pub view PlanEditor() {
  <section class="panel">
    <h2>"Site plan"</h2>
    <p class="muted">
      "Walks are estimated from this plan: {plan.metres_per_square} m for each square, and {plan.metres_per_flight} m for each flight of stairs. Put an upstairs room beside the one below it."
    </p>
    <div class="row in-hand">
      if @in_hand is some(room) {
        <RoomInHand key={room} room={room}/>
      } else {
        "Choose a room to move it, or to set its floor."
      }
    </div>
    <div
      class="squares"
      role="group"
      aria-label="Squares"
      style.--columns={plan.columns}
      on.keydown={move_cursor(event)}
    >
      for row in 0..plan.rows {
        for column in 0..plan.columns { <SquareButton square={Square { column, row }}/> }
      }
    </div>
    if not @unplaced.is_empty() {
      <h3 class="eyebrow">"Not on the plan yet"</h3>
      <div class="row unplaced">
        for room in @unplaced {
          <button class="small" aria-pressed={@in_hand == room} on.click={@chosen = room}>
            {room}
          </button>
        }
      </div>
    }
  </section>
}

view RoomInHand(room: Str) {
  <span>"Choose an empty square for " <b>{room}</b> "."</span>
  if @placed.get(room) is some(place) {
    <FloorField room={room} floor={place.floor}/>
    <button on.click={take_off(room)}>"Take off the plan"</button>
  }
}

view FloorField(room: Str, floor: Floor) {
  live field = autosave("{floor}", on.save: set_floor(room, value))

  <label class="end">
    "Floor"
    <input
      type="number"
      min="0"
      max="9"
      value={@field.text}
      on.input={@field.type(value)}
      on.change={@field.finish()}
      on.blur={@field.finish()}
    />
  </label>
}

view SquareButton(square: Square) {
  room = office.timetable.plan.room_at(square)
  has_cursor = @cursor == Cell { line: square.row, column: square.column }

  <button
    class="plain square"
    class.room={room is not none}
    id={if has_cursor { "plan-cursor" }}
    tabindex={if has_cursor { 0 } else { -1 }}
    aria-label={room else "Row {square.row + 1}, column {square.column + 1}"}
    aria-pressed={room.map(name => @in_hand == name)}
    on.click={press_square(square)}
  >
    if room is some(name) {
      {short_label(name)}
      if @placed.get(name) is some(place) and place.floor > 0 {
        <small>"floor {place.floor}"</small>
      }
    }
  </button>
}
