// What the page makes of her playing. It takes a moment to tell whether a key was played legato, so
// whatever adds to the list of chords, replaces it or is judged by it takes its turn here.
import ../rules/chords { Chord }
import ../rules/legato { Event, Finger, Queue }
import ../rules/notes { KeyNumber }
import ../rules/own_piece { OwnPiece, Transposition }
import ../rules/workbench { Workbench }
import ./recent
import ./stand
import ./tuner

pub type Step =
  | pluck(held: Chord)
  | begin_bar(Chord)
  | add(Chord)
  | grow(Chord)
  | finish_chord
  | forget_all
  | favor
  | round
  | use_piece(OwnPiece)
  | transpose(Transposition)
  | put_piece_away

var queue = Queue<Step>()

pub var last_heard = Chord { keys: [] }

pub fn press(finger: Finger, key: KeyNumber) { enqueue(:press(finger, key)) }

pub fn lift(finger: Finger) { enqueue(:lift(finger)) }

pub fn in_turn(take step: Step) { enqueue(:other(step)) }

// This can't wait, since a chord that arrives may move the others along.
pub fn forget(position: Size) {
  recent.forget(position)
  in_turn(:finish_chord)
}

fn enqueue(take event: Event<Step>) {
  @queue.add(event, Clock.monotonic())
  catch_up()
  settle()
}

action settle() {
  restart if running

  while @queue.ready_at() is some(time) {
    await sleep(time - Clock.monotonic())
    catch_up()
  }
}

fn catch_up() {
  while @queue.next(Clock.monotonic()) is some(event) {
    match event {
      :press(_, _) => recent.grow(Chord { keys: @queue.keys_down() })
      :lift(_) => recent.finish_chord()
      :other(step) => take_step(step)
    }
  }
}

fn take_step(step: Step) {
  // Using, transposing or putting away a piece changes no pitch or lock. A Workbench's tuning is
  // assigned only in the four methods below, so it's enough that none of them is called.
  claim if step is :use_piece(_) | :transpose(_) | :put_piece_away {
    Workbench.commit never called
      and Workbench.restore never called
      and Workbench.drag_note never called
      and Workbench.drag_wolf never called
  }

  match step {
    :pluck(held) => {
      chord = held.with_keys(held.keys + @queue.keys_down())
      if not chord.intervals().is_empty() { @last_heard = chord }
    }
    :begin_bar(chord) => {
      @last_heard = chord
      recent.add(chord)
    }
    :add(chord) => recent.add(chord)
    :grow(chord) => recent.grow(chord)
    :finish_chord => recent.finish_chord()
    :forget_all => recent.forget_all()
    :favor => tuner.favor_chords()
    :round => tuner.round_unless_worse()
    :use_piece(piece) => stand.use(piece)
    :transpose(semitones) => stand.transpose(semitones)
    :put_piece_away => stand.put_away()
  }
}
