// The tuning that's being worked on, and its history.
import router
import extra/undo
import widgets/toasts
import ../rules/chords { Chord }
import ../rules/intervals { Interval }
import ../rules/link
import ../rules/moves
import ../rules/notes { Note }
import ../rules/retune
import ../rules/temperaments { Temperament }
import ../rules/tuning { Tuning }
import ../rules/wolf

const why_refused = "A locked interval would move, or a note would go too far."

pub type Guest = note(Note) | wolf(seat: Note)

// Each move of a drag starts again from `before`, so that dragging back leaves no trace.
pub data Drag { guest: Guest, before: Tuning, is_blocked: Bool = false }

pub var tuning = link.parse(router.query("tuning") else "") else Temperament.meantone.tuning()
pub var drag: Drag? = none
var history = undo.History<Tuning>.new()
var seat_given_to_wolf: Note = 0

pub live wolf_seat = wolf.seat(@tuning, preferred: @seat_given_to_wolf)
pub live temperament = temperaments.recognize(@tuning)
pub live can_undo = @history.can_undo()
pub live can_redo = @history.can_redo()

// Any other change ends a drag, whose next move would otherwise wipe that change out.
fn commit(next: Tuning) {
  drop()
  @history.change(edit @tuning, it => it = next)
}

pub fn undo_last() {
  drop()
  @history.undo(edit @tuning)
}

pub fn redo_last() {
  drop()
  @history.redo(edit @tuning)
}

pub fn choose(wanted: Temperament) {
  commit(retune.approach(@tuning, wanted))
  if @temperament != wanted {
    toasts.show("{wanted.label}, as nearly as your locks allow.")
  }
}

pub fn favor(played: [Chord]) { commit(retune.favor(@tuning, played)) }

pub fn toggle_lock(interval: Interval) {
  var next = copy @tuning
  next.toggle_lock(interval)
  commit(next)
}

pub fn nudge(note: Note, distance: Int) {
  var next = copy @tuning
  moves.nudge(edit next, note, distance)
  commit(next)
}

pub fn make_pure(interval: Interval) {
  var next = copy @tuning
  if moves.make_pure(edit next, interval) {
    commit(next)
  } else {
    toasts.show("{interval.name()} can’t be made pure. {why_refused}")
  }
}

// Sends the wolf to the nearest seat that will have it. `direction` is 1 for clockwise, or -1.
pub fn shoo_wolf(direction: Int) {
  from = @wolf_seat else return
  var next = copy @tuning
  for step in 1..12 {
    to = (from + step * direction).floor_mod(12)
    if wolf.trade_seats(edit next, from, to) {
      @seat_given_to_wolf = to
      return commit(next)
    }
  }

  toasts.show("The wolf has nowhere to go. Try unlocking something.")
}

pub fn pick_up(guest: Guest) { @drag = Drag { guest, before: @tuning } }

pub fn drag_note(distance: Int) {
  some(Drag { guest: :note(note), before, .. }) = @drag else return
  var next = before
  moves.nudge(edit next, note, moves.snapped(before, note, distance))
  @tuning = next
}

pub fn drag_wolf(to: Note) {
  some(Drag { guest: :wolf(from), before, .. }) = @drag else return
  var next = before
  has_moved = wolf.trade_seats(edit next, from, to)
  if has_moved { (@tuning, @seat_given_to_wolf) = (next, to) }
  if edit @drag is some(drag) { drag.is_blocked = not has_moved }
}

pub fn drop() {
  ended = @drag.take() else return
  if ended.is_blocked { toasts.show("The wolf can’t sit there. {why_refused}") }

  if ended.before != @tuning { @history.record(ended.before) }
}

pub fn cancel_drag() {
  if @drag.take() is some(canceled) { @tuning = canceled.before }
}
