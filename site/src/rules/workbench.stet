// The tuning that's being worked on, with its history and any drag. The page can change its tuning
// only by these methods, so their claims cover whatever she does.
import extra/undo
import ./chords { Chord, score }
import ./intervals { Interval }
import ./moves
import ./notes { Direction, Note }
import ./retune
import ./temperaments { Temperament }
import ./tuning { Tuning, has_turned, max_offset, turning_keeps_every_figure }
import ./wolf

// Each repeat of an arrow key is a step, so this is enough to hold one down for nine hours.
const max_steps = 1_000_000

pub type Guest = note(Note) | wolf(seat: Note)

// What Undo brings back. Where fifths are equally sour, the tuning doesn't say which has the wolf.
// As everywhere, a `wolf_seat` of none means that the wolf is asleep.
pub data Setting { tuning: Tuning, wolf_seat: Note? }

// Each move of a drag starts again from `before`, so that dragging back leaves no trace.
pub data Drag { guest: Guest, before: Setting, is_blocked: Bool = false }

pub type Workbench {
  pub readonly tuning: Tuning,
  pub readonly drag: Drag? = none,
  history: undo.History<Setting> = undo.History<Setting>.new(max_steps),
  seat_given_to_wolf: Note = 0,
}
  // Locked intervals never move.
  claim every pub method {
    every lock in old @tuning.locks {
      @tuning.error(lock.interval) == (old @tuning).error(lock.interval)
    }
  }
  // A lock comes or goes only when she asks for that.
  claim every pub method except [toggle_lock, undo, redo] { @tuning.locks == old @tuning.locks }
  claim if @drag is some(drag) { drag.before.tuning.locks == @tuning.locks }
  claim @history.max_steps == max_steps

pub fn Workbench.new(tuning: Tuning) -> Workbench { Workbench { tuning } }

pub fn Workbench.wolf_seat(self) -> Note? { wolf.seat(@tuning, preferred: @seat_given_to_wolf) }

// The tuning without any drag that's under way. A temperament is approached from here, so the
// searches for the scores beside them needn't be made again at each move of the pointer.
pub fn Workbench.resting_tuning(self) -> Tuning {
  claim result.locks == @tuning.locks
  claim if @drag is none { result == @tuning }

  @drag?.before.tuning else @tuning
}

pub fn Workbench.can_undo(self) -> Bool { @history.can_undo() }

pub fn Workbench.can_redo(self) -> Bool { @history.can_redo() }

fn Workbench.setting(self) -> Setting { Setting { tuning: @tuning, wolf_seat: @wolf_seat() } }

// Any other change ends a drag, whose next move would otherwise wipe that change out.
fn Workbench.commit(edit self, next: Tuning, preferred_seat: Note) {
  claim @tuning == next and @drag is none

  @drop()
  before = @setting()
  (@tuning, @seat_given_to_wolf) = (next, preferred_seat)
  if @setting() != before { @history.record(before) }
}

// The wolf goes on preferring the seat that it was last given.
fn Workbench.retune_to(edit self, next: Tuning) { @commit(next, @seat_given_to_wolf) }

pub fn Workbench.undo(edit self) {
  @drop()
  var earlier = @setting()
  if @history.undo(edit earlier) { @restore(earlier) }
}

pub fn Workbench.redo(edit self) {
  @drop()
  var later = @setting()
  if @history.redo(edit later) { @restore(later) }
}

// A step changes either pitches or locks, and never both. No claim can see the steps inside a
// History, so this checks each one that comes out.
fn Workbench.restore(edit self, step: Setting) {
  proved require @drag is none

  if step.tuning.locks != @tuning.locks and step.tuning.offsets != @tuning.offsets {
    panic("a step in the history changes both pitches and locks")
  }

  (@tuning, @seat_given_to_wolf) = (step.tuning, step.wolf_seat else @seat_given_to_wolf)
}

pub fn Workbench.choose(edit self, wanted: Temperament) {
  claim @tuning == retune.approach((old self).resting_tuning(), wanted)

  // It's the very tuning whose score was shown beside the one that she picked.
  claim if retune.approach_all((old self).resting_tuning()) returns compared {
    @tuning == compared[Int(wanted)]
  }

  @retune_to(retune.approach(@resting_tuning(), wanted))
}

pub fn Workbench.favor(edit self, played: [Chord]) {
  claim score(@tuning, played) <= score(old @tuning, played)

  @retune_to(retune.favor(@tuning, played))
}

// Makes every key as equal as the locks allow, unless that would be worse for her chords.
pub fn Workbench.round(edit self, played: [Chord]) -> Bool {
  spec wanted = retune.approach((old self).resting_tuning(), :equal)
  claim score(@tuning, played) <= score(old @tuning, played)
  claim result == (score(wanted, played) <= score(old @tuning, played))
  claim @tuning == if result { wanted } else { old @tuning }

  rounded = retune.approach(@resting_tuning(), :equal)
  if score(rounded, played) > score(@tuning, played) { return false }
  @retune_to(rounded)
  true
}

pub fn Workbench.toggle_lock(edit self, interval: Interval) {
  claim @tuning.offsets == old @tuning.offsets
  claim every other: Interval {
    (@tuning.is_locked(other) != (old @tuning).is_locked(other)) == (other == interval)
  }

  var next = copy @tuning
  next.toggle_lock(interval)
  @retune_to(next)
}

pub fn Workbench.nudge(edit self, note: Note, distance: Int) {
  var next = copy @tuning
  moves.nudge(edit next, note, distance)
  @retune_to(next)
}

pub fn Workbench.make_pure(edit self, interval: Interval) -> Bool {
  var next = copy @tuning
  if not moves.make_pure(edit next, interval) { return false }
  @retune_to(next)
  true
}

// Sends the wolf to the nearest seat that will have it.
pub fn Workbench.shoo_wolf(edit self, direction: Direction) -> Bool {
  from = @wolf_seat() else return false
  var next = copy @tuning
  for seats in 1..12 {
    to = (from + seats * direction.step).floor_mod(12)
    if wolf.trade_seats(edit next, from, to) {
      @commit(next, to)
      return true
    }
  }

  false
}

// Hands each plate's figure to the next plate, unless that would change a locked interval.
pub fn Workbench.turn(edit self, direction: Direction) -> Bool {
  claim if result { has_turned(old @tuning, @tuning, direction) } else { self == old self }
  claim every other: Tuning {
    if other.locks == old @tuning.locks and has_turned(old @tuning, other, direction) { result }
  }

  // No figure is made up, and none is lost.
  claim is_permutation(@tuning.adjustments(), (old @tuning).adjustments())

  // The wolf goes with its figure, even where other fifths are as sour.
  claim if result {
    @wolf_seat() == (old self).wolf_seat().map(seat => direction.next(seat))
  }

  // A stays sharp only if some note can go no flatter, and the other way round.
  claim if result and @tuning.offsets[notes.note_a] > 0 { @tuning.offsets.has(-max_offset) }
  claim if result and @tuning.offsets[notes.note_a] < 0 { @tuning.offsets.has(max_offset) }

  var next = copy @tuning
  if not next.turn(direction) { return false }
  moves.restore_pitch(edit next)
  proof turning_keeps_every_figure(@tuning, next, direction)
  proof wolf.goes_with_its_figure(@tuning, next, direction, @seat_given_to_wolf)
  if @wolf_seat() is some(seat) { @commit(next, direction.next(seat)) } else { @retune_to(next) }
  true
}

pub proof fn undo_takes_back_a_turn(before: Workbench, direction: Direction) {
  claim if turned_and_undone(before, direction) is some(after) {
    after.tuning == before.tuning and after.wolf_seat() == before.wolf_seat()
  }
}

spec fn turned_and_undone(before: Workbench, direction: Direction) -> Workbench? {
  var work = before
  if not work.turn(direction) or work.tuning == before.tuning { return none }
  work.undo()
  work
}

pub fn Workbench.pick_up(edit self, guest: Guest) {
  @drop()
  @drag = Drag { guest, before: @setting() }
}

pub fn Workbench.drag_note(edit self, distance: Int) {
  some(Drag { guest: :note(note), before, .. }) = @drag else return
  var next = before.tuning
  moves.nudge(edit next, note, moves.snapped(before.tuning, note, distance))
  @tuning = next
}

pub fn Workbench.drag_wolf(edit self, to: Note) {
  // The wolf's error goes to the seat that she points at, or nowhere. The way there doesn't matter.
  claim if old @drag is some(Drag { guest: :wolf(from), before, .. }) {
    if @drag?.is_blocked == true {
      @tuning == before.tuning
    } else {
      wolf.has_traded(before.tuning, @tuning, from, to)
    }
  }

  some(Drag { guest: :wolf(from), before, .. }) = @drag else return
  var next = before.tuning
  has_moved = wolf.trade_seats(edit next, from, to)
  (@tuning, @seat_given_to_wolf) = (next, if has_moved { to } else { from })
  if edit @drag is some(drag) { drag.is_blocked = not has_moved }
}

pub fn Workbench.drop(edit self) {
  claim @tuning == old @tuning and @drag is none

  ended = @drag.take() else return
  if ended.before != @setting() { @history.record(ended.before) }
}

pub fn Workbench.cancel_drag(edit self) {
  if @drag.take() is some(canceled) { @restore(canceled.before) }
}
