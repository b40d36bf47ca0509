// Which keys are down. Some are under her fingers, and the page holds others for her, so that she
// has a hand free to drag.
import ../rules/acoustics
import ../rules/chords { Chord }
import ../rules/legato { Finger }
import ../rules/notes { KeyNumber, Note }
import ../sound/strings { Pitch, Strings }
import ./bench
import ./hearing

const ringing_time = 3s
const no_keys = Chord { keys: [] }

// A preview lets her hear what she's dragging. She didn't choose it, so Hold doesn't keep it.
type Reason = chosen | preview | piece

var fingers = Map<Finger, KeyNumber>()
var held = no_keys
var reason = Reason.chosen
pub var is_hold_on = false

// This lets `follow_tuning` damp even a key that went down and up before it could run.
var pluck_count = 0

pub live is_performing = @reason == :piece
pub live sounding = Chord { keys: @held.keys + @fingers.values() }
live pitches = @sounding.keys.map(key => pitch_of(key))

fn pitch_of(key: KeyNumber) -> Pitch {
  Pitch { key, hertz: acoustics.frequency(bench.tuning, key) }
}

fn pluck(key: KeyNumber) {
  Strings.pluck(pitch_of(key))
  @pluck_count += 1
  if not @is_performing { hearing.in_turn(:pluck(@held)) }
}

task follow_tuning {
  restart on @pitches, @pluck_count

  Strings.sustain(@pitches)
}

// A key that's let go in another window is never reported.
task lift_on_blur {
  loop {
    await Window.wait_for(["blur"])
    lift_all()
  }
}

pub fn press(finger: Finger, key: KeyNumber) {
  if @is_hold_on { return toggle_held(key) }
  @fingers[finger] = key
  hearing.press(finger, key)
  pluck(key)
}

pub fn lift(finger: Finger) {
  if @fingers.swap_remove(finger) is not none { hearing.lift(finger) }
}

pub fn lift_all() {
  for finger in @fingers.keys() { lift(finger) }
}

fn toggle_held(key: KeyNumber) {
  if @reason != :chosen { silence() }
  if @held.keys.has(key) {
    @held = @held.with_keys(@held.keys.filter(other => other != key))
    hearing.in_turn(:finish_chord)
  } else {
    ring(@held.with_keys(@held.keys + [key]), :chosen)
    hearing.in_turn(:grow(@held))
  }
}

pub fn set_hold(is_on: Bool) {
  @is_hold_on = is_on
  if is_on and not @fingers.is_empty() { ring(Chord { keys: @fingers.values() }, :chosen) }
  if not is_on and @reason == :chosen { silence() }
}

pub fn strike(chord: Chord) {
  ring(chord, :chosen)
  hearing.in_turn(:add(chord))
}

pub fn silence() {
  ring.stop()
  (@held, @reason) = (no_keys, :chosen)
  hearing.in_turn(:finish_chord)
}

pub fn stop_everything() {
  lift_all()
  silence()
}

pub fn begin_piece() {
  silence()
  @reason = :piece
}

pub fn begin_bar(chord: Chord) {
  @held = no_keys
  hearing.in_turn(:begin_bar(chord))
}

pub fn play_in_bar(key: KeyNumber) {
  if not @held.keys.has(key) { @held.keys.push(key) }
  pluck(key)
}

// A harpsichord's tone soon fades, so the keys are struck again for as long as they're wanted.
action ring(chord: Chord, why: Reason) {
  restart if running

  (@held, @reason) = (chord, why)
  loop {
    for key in @held.keys { pluck(key) }
    await sleep(ringing_time)
    if not is_holding_chord() and bench.drag is none { break }
  }

  @held = no_keys
}

fn is_holding_chord() -> Bool {
  @is_hold_on and @reason == :chosen and not @held.keys.is_empty()
}

fn is_busy() -> Bool {
  @is_performing or not @fingers.is_empty() or is_holding_chord()
}

// She's moving the table's notes, so they keep the table's names.
fn preview(chord: Chord) { ring(Chord { keys: chord.keys }, :preview) }

pub fn preview_note(note: Note) {
  if not is_busy() and not @sounding.has(note) { preview(Chord.on(note, :major)) }
}

// If she has just played a chord, it goes on, so that she can hear the wolf leave it.
pub fn preview_wolf() {
  fifth = Chord.on(bench.wolf_seat else return, :open_fifth)
  is_free = not is_busy() and (@held.keys.is_empty() or @reason == :preview)
  if is_free and @held.keys != fifth.keys { preview(fifth) }
}
