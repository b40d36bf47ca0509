// The page's one workbench, and what she's told when it refuses something.
import widgets/toasts
import ../rules/chords { Chord, score }
import ../rules/intervals { Interval }
import ../rules/notes { Direction, Note }
import ../rules/temperaments { Temperament }
import ../rules/workbench { Guest, Workbench }
import ./saved_work

const why_refused = "A locked interval would move, or a note would go too far."

var work = Workbench(saved_work.opened.tuning())

pub live tuning = @work.tuning
pub live resting_tuning = @work.resting_tuning()
pub live drag = @work.drag
pub live wolf_seat = @work.wolf_seat()
pub live temperament = temperaments.recognize(@tuning)
pub live turned_temperament = temperaments.recognize_turned(@tuning)
pub live can_undo = @work.can_undo()
pub live can_redo = @work.can_redo()

pub fn undo_last() { @work.undo() }

pub fn redo_last() { @work.redo() }

pub fn choose(wanted: Temperament) {
  @work.choose(wanted)
  report_shortfall(wanted)
}

// Returns false, and does nothing, if the chords' score would rise.
pub fn round(played: [Chord]) -> Bool {
  claim before Workbench.round(_, judged) { judged == played }

  if not @work.round(played) { return false }
  report_shortfall(:equal)
  true
}

fn report_shortfall(wanted: Temperament) {
  if @temperament != wanted {
    toasts.show("{wanted.label}, as nearly as your locks allow.")
  }
}

pub fn favor(played: [Chord]) {
  claim score(@work.tuning, played) <= score(old @work.tuning, played)

  @work.favor(played)
}

pub fn toggle_lock(interval: Interval) { @work.toggle_lock(interval) }

pub fn nudge(note: Note, distance: Int) { @work.nudge(note, distance) }

pub fn make_pure(interval: Interval, name: Str) {
  if not @work.make_pure(interval) { toasts.show("{name} can’t be made pure. {why_refused}") }
}

pub fn shoo_wolf(direction: Direction) {
  if not @work.shoo_wolf(direction) {
    toasts.show("The wolf has nowhere to go. Try unlocking something.")
  }
}

pub fn turn(direction: Direction) {
  if not @work.turn(direction) {
    toasts.show("Turning {direction.name} would move a locked interval. Try unlocking something.")
  }
}

pub fn pick_up(guest: Guest) { @work.pick_up(guest) }

pub fn drag_note(distance: Int) { @work.drag_note(distance) }

pub fn drag_wolf(to: Note) { @work.drag_wolf(to) }

pub fn drop() {
  if @drag?.is_blocked == true { toasts.show("The wolf can’t sit there. {why_refused}") }
  @work.drop()
}

pub fn cancel_drag() { @work.cancel_drag() }
