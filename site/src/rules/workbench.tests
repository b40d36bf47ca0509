import ./intervals { fifth }
import ./tuning { Distance }

// With few notes, the locks and the moves often meet.
type NearNote = Int where 0 <= it < 3

type Step =
  | lock(NearNote)
  | nudge(NearNote, Distance)
  | drag_note(NearNote, Distance)
  | drag_wolf(NearNote)
  | drop
  | cancel
  | undo
  | redo

fn Workbench.take_step(edit self, step: Step) {
  match step {
    :lock(root) => @toggle_lock(fifth(root))
    :nudge(note, distance) => @nudge(note, distance)
    :drag_note(note, distance) => {
      if @drag is none { @pick_up(:note(note)) }
      @drag_note(distance)
    }
    :drag_wolf(to) => {
      if @drag is none { @pick_up(:wolf(@wolf_seat() else return)) }
      @drag_wolf(to)
    }
    :drop => @drop()
    :cancel => @cancel_drag()
    :undo => @undo()
    :redo => @redo()
  }
}

// Each tuning that she has settled on, and which of them she's at.
data Timeline { tunings: List<Tuning>, at: Int = 0 }

fn Timeline.settle(edit self, tuning: Tuning) {
  if tuning == @tunings[@at] { return }
  @at += 1
  @tunings.truncate(@at)
  @tunings.push(tuning)
}

test "undo, redo and canceling agree with a plain list of tunings" (steps: [Step; 24]) {
  set_time_limit(120s)
  var work = Workbench(Temperament.meantone.tuning())
  var model = Timeline { tunings: [work.tuning] }
  for step in steps {
    before = copy work.tuning
    work.take_step(step)
    if step is :drag_note(_, _) | :drag_wolf(_) { continue }
    if step is not :cancel { model.settle(before) }
    match step {
      :lock(_) | :nudge(_, _) => model.settle(work.tuning)
      :undo => model.at = max(model.at - 1, 0)
      :redo => model.at = min(model.at + 1, model.tunings.size - 1)
      else => {}
    }

    expect work.tuning == model.tunings[model.at] and work.drag is none
    expect work.can_undo() == (model.at > 0)
    expect work.can_redo() == (model.at < model.tunings.size - 1)
  }
}

test "the wolf is shooed either way past locked seats, until there's none left" {
  var work = Workbench(Temperament.meantone.tuning())
  for root in [1, 2, 3, 4, 5, 7, 9, 10, 11] { work.toggle_lock(fifth(root)) }
  for (direction, seat) in [(1, 0), (-1, 8), (-1, 6)] {
    expect work.shoo_wolf(direction) and work.wolf_seat() == seat
  }

  for root in [0, 8] { work.toggle_lock(fifth(root)) }
  expect not work.shoo_wolf(each(1, -1)) and work.wolf_seat() == 6
}

test "rounding goes ahead at the same score, and not if it would rise by one" {
  played = [Chord.on(0, :open_fifth)]
  (distance, is_rounded) = each((120, true), (119, false))
  var work = Workbench(Tuning.equal())
  work.nudge(1, distance)
  expect work.round(played) == is_rounded and (work.tuning == Tuning.equal()) == is_rounded
}
