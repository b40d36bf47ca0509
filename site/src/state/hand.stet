// Follows the pointer that's dragging someone round the table.
import ../rules/geometry { Point, Seating }
import ./bench { Guest }

// `turned` adds up the degrees, so that a long drag doesn't wrap round to the other side.
data Grip { pointer: Int, at: Point, turned: F64 = 0.0 }

var grip = Grip { pointer: 0, at: Point { x: 0.0, y: 0.0 } }

pub live angle = @grip.at.angle()

fn is_dragging(event: PointerEvent) -> Bool { bench.drag is not none and event.id == @grip.pointer }

pub fn grab(guest: Guest, at: Point, event: PointerEvent) {
  if event.button != 0 or bench.drag is not none { return }
  @grip = Grip { pointer: event.id, at }
  bench.pick_up(guest)
}

// The event has to be the whole picture's, since its width gives the scale.
pub fn follow(event: PointerEvent) {
  if not is_dragging(event) { return }
  scale = geometry.picture_size / event.width
  at = Point { x: @grip.at.x + event.dx * scale, y: @grip.at.y + event.dy * scale }
  @grip = Grip { ..@grip, at, turned: @grip.turned + geometry.turn(@angle, at.angle()) }

  drag = bench.drag else return
  match drag.guest {
    :note(_) => bench.drag_note((@grip.turned * geometry.units_per_degree).round().to_int_clamped())
    :wolf(_) => bench.drag_wolf(Seating.for_offsets(drag.before.offsets).fifth_at(at.angle()))
  }
}

pub fn let_go(event: PointerEvent) {
  if is_dragging(event) { bench.drop() }
}

pub fn cancel(event: PointerEvent) {
  if is_dragging(event) { bench.cancel_drag() }
}
