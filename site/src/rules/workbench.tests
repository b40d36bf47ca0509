import ./intervals { fifth }
import ./tuning { Distance }

// With few notes, the locks and the moves often meet.
type NearNote = Int where 0 <= it < 3

type Step =
  | lock(NearNote)
  | nudge(NearNote, Distance)
  | drag_note(NearNote, Distance)
  | drag_wolf(NearNote)
  | shoo_wolf(Direction)
  | make_pure(NearNote)
  | turn(Direction)
  | drop
  | cancel
  | undo
  | redo

fn Workbench.take_step(edit self, step: Step) {
  match step {
    :lock(root) => @toggle_lock(fifth(root))
    :nudge(note, distance) => @nudge(note, distance)
    :drag_note(note, distance) => {
      if @drag is none { @pick_up(:note(note)) }
      @drag_note(distance)
    }
    :drag_wolf(to) => {
      if @drag is none { @pick_up(:wolf(@wolf_seat() else return)) }
      @drag_wolf(to)
    }
    :shoo_wolf(direction) => _ = @shoo_wolf(direction)
    :make_pure(root) => _ = @make_pure(fifth(root))
    :turn(direction) => _ = @turn(direction)
    :drop => @drop()
    :cancel => @cancel_drag()
    :undo => @undo()
    :redo => @redo()
  }
}

// What she sees at the table: the tuning, and the wolf's seat.
type Sight = (Tuning, Note?)

fn Workbench.sight(self) -> Sight { (@tuning, @wolf_seat()) }

// Each sight that she has settled on, and which of them she's at.
data Timeline { sights: List<Sight>, at: Int = 0 }

fn Timeline.settle(edit self, sight: Sight) {
  if sight == @sights[@at] { return }
  @at += 1
  @sights.truncate(@at)
  @sights.push(sight)
}

// G–D, D–A and A–E are equally sour, so the tuning alone doesn't say where the wolf sits.
fn tied_wolves() -> Tuning {
  Tuning.from_offsets([200, 450, 150, -150, -450, -200, 0, 0, 0, 0, 0, 0])
    else panic("it's in range")
}

test "undo, redo and canceling agree with a plain list of what she saw" (steps: [Step; 24]) {
  set_time_limit(120s)
  var work = Workbench(each(Temperament.meantone.tuning(), tied_wolves()))
  var model = Timeline { sights: [work.sight()] }
  for step in steps {
    (before, was_dragging) = (work.sight(), work.drag is not none)
    work.take_step(step)
    if step is :drag_note(_, _) | :drag_wolf(_) { continue }

    // A move that's refused leaves a drag going.
    if step is :shoo_wolf(_) | :make_pure(_) | :turn(_) and work.drag is not none {
      expect was_dragging and work.sight() == before
      continue
    }

    if step is not :cancel { model.settle(before) }
    match step {
      :drop | :cancel => {}
      :undo => model.at = max(model.at - 1, 0)
      :redo => model.at = min(model.at + 1, model.sights.size - 1)
      else => model.settle(work.sight())
    }

    expect work.sight() == model.sights[model.at] and work.drag is none
    expect work.can_undo() == (model.at > 0)
    expect work.can_redo() == (model.at < model.sights.size - 1)
  }
}

test "the wolf is shooed either way past locked seats, until there's none left" {
  var work = Workbench(Temperament.meantone.tuning())
  for root in [1, 2, 3, 4, 5, 7, 9, 10, 11] { work.toggle_lock(fifth(root)) }
  for (direction, seat) in [(Direction.clockwise, 0), (:anticlockwise, 8), (:anticlockwise, 6)] {
    expect work.shoo_wolf(direction) and work.wolf_seat() == seat
  }

  for root in [0, 8] { work.toggle_lock(fifth(root)) }
  expect not work.shoo_wolf(each(Direction.all)) and work.wolf_seat() == 6
}

test "rounding goes ahead at the same score, and not if it would rise by one" {
  played = [Chord.on(0, :open_fifth)]
  (distance, is_rounded) = each((120, true), (119, false))
  var work = Workbench(Tuning.equal())
  work.nudge(1, distance)
  expect work.round(played) == is_rounded and (work.tuning == Tuning.equal()) == is_rounded
}

test "Undo still reaches her tuning after an arrow key has repeated for three minutes" {
  var work = Workbench(tied_wolves())
  work.nudge(0, 1)
  for _ in 0..30 * 180 { expect work.shoo_wolf(:clockwise) }
  while work.can_undo() { work.undo() }
  expect work.tuning == tied_wolves()
}

// The plates from C–G round to F–C, after a turn.
fn handed_on(plates: [Int], direction: Direction) -> List<Int> {
  match direction {
    :clockwise => plates[11..] + plates[..11]
    :anticlockwise => plates[1..] + plates[..1]
  }
}

// An interval is as wide as the fifths that it spans make it.
fn spanned(plates: [Int], interval: Interval) -> Int {
  (plates + plates)[interval.root..interval.root + interval.kind.seats].sum()
}

test "a turn agrees with a plain list of plates, and one Undo takes it back" (
  start: Temperament,
  nudges: List<(Note, Distance)>,
  locked: Interval?,
  directions: [Direction; 6],
) {
  set_time_limit(120s)
  var work = Workbench(each(start.tuning(), tied_wolves()))
  for (note, distance) in nudges { work.nudge(note, distance) }
  if locked is some(interval) { work.toggle_lock(interval) }
  for direction in directions {
    (before, plates) = (work.sight(), work.tuning.adjustments())
    wanted = handed_on(plates, direction)
    is_free = locked.map(it => spanned(wanted, it) == spanned(plates, it)) else true
    expect work.turn(direction) == is_free
    after = work.sight()
    expect if is_free { after.0.adjustments() == wanted } else { after == before }
    if after == before { continue }

    expect after.1
      == before.1.map(seat => (seat + if direction == :clockwise { 1 } else { 11 }) % 12)
    work.undo()
    expect work.sight() == before
    work.redo()
    expect work.sight() == after
  }
}

test "twelve turns bring each historical tuning home, with A at concert pitch all the way" {
  (start, direction) = (each(Temperament.all).tuning(), each(Direction.all))
  var work = Workbench(start)
  for _ in 0..12 {
    expect work.turn(direction) and work.tuning.offsets[notes.note_a] == 0
  }

  expect work.tuning == start
}

test "a locked third lets the figures pass along its fifths, until the wolf would come in" {
  var work = Workbench(Temperament.meantone.tuning())
  work.toggle_lock(intervals.major_third(0))
  (direction, free_turns, last_seat) =
    each((Direction.clockwise, 3, 11), (Direction.anticlockwise, 4, 4))
  for _ in 0..free_turns { expect work.turn(direction) }
  expect not work.turn(direction) and work.wolf_seat() == last_seat
}

test "a turn of equal temperament is a step only if it brings A back to concert pitch" {
  sharpness = each(0, 1440, -1)
  var work = Workbench(Tuning.from_offsets([sharpness; 12]) else panic("it's in range"))
  expect work.turn(:clockwise) and work.tuning == Tuning.equal()
  expect work.can_undo() == (sharpness != 0)
}
