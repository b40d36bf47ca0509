// Moves someone round the table, by the pointer or the arrow keys.
import browser
import ../rules/geometry { Point, Seating }
import ../rules/workbench { Guest }
import ./bench
import ./player

// `swept_angle` adds up the pointer's moves, so a long drag doesn't wrap round to the other side.
data Grip { pointer: Int, at: Point, swept_angle: F64 = 0.0 }

var grip = Grip { pointer: 0, at: Point { x: 0.0, y: 0.0 } }

pub live angle = @grip.at.angle()

fn is_dragging(event: PointerEvent) -> Bool { bench.drag is not none and event.id == @grip.pointer }

pub fn grab(guest: Guest, at: Point, event: PointerEvent) {
  if event.button != 0 or bench.drag is not none { return }
  @grip = Grip { pointer: event.id, at }
  bench.pick_up(guest)
  preview(guest)
}

// An arrow key moves a note by this many units, and the wolf by one seat.
pub fn push(guest: Guest, distance: Int) {
  match guest {
    :note(note) => bench.nudge(note, distance)
    :wolf(_) => bench.shoo_wolf(if distance > 0 { :clockwise } else { :anticlockwise })
  }

  preview(guest)
}

fn preview(guest: Guest) {
  match guest {
    :note(note) => player.preview_note(note)
    :wolf(_) => player.preview_wolf()
  }
}

// The event has to be the whole picture's, since its width gives the scale.
pub fn follow(event: PointerEvent) {
  if not is_dragging(event) { return }
  scale = geometry.picture_size / event.width
  at = Point { x: @grip.at.x + event.dx * scale, y: @grip.at.y + event.dy * scale }
  swept_angle = @grip.swept_angle + geometry.angle_between(@angle, at.angle())
  @grip = Grip { ..@grip, at, swept_angle }

  drag = bench.drag else return
  match drag.guest {
    :note(_) => bench.drag_note((swept_angle * geometry.units_per_degree).round().to_int_clamped())
    :wolf(_) =>
      bench.drag_wolf(Seating.for_offsets(drag.before.tuning.offsets).fifth_at(at.angle()))
  }

  preview(drag.guest)
}

pub fn let_go(event: PointerEvent) {
  if is_dragging(event) { bench.drop() }
}

pub fn cancel(event: PointerEvent) {
  if is_dragging(event) { bench.cancel_drag() }
}

// The page doesn't hear a release in another tab or window, so these stand for one.
task let_go_unheard {
  run while bench.drag is not none

  // Capturing puts this ahead of `follow`, and it hears the pointer off the table too.
  window.on_pointermove(
    event => if event.pointer_id == @grip.pointer and event.buttons == 0 { bench.drop() },
    capture: true,
  )

  await Window.wait_for(["blur", "visibilitychange"])
  bench.drop()
}
