// Which keys are down.
import ../rules/acoustics
import ../rules/chords { Chord }
import ../rules/notes { KeyNumber }
import ../sound/strings { Pitch, Strings }
import ./bench

pub type Finger = pointer(id: Int) | typing(code: Text) | tapping(KeyNumber)

var fingers = Map<Finger, KeyNumber>()

// This lets the task below damp even a key that went down and up before it could run.
var pluck_count = 0

pub live sounding = Chord { keys: @fingers.values() }
live pitches = @sounding.keys.map(key => pitch_of(key))

fn pitch_of(key: KeyNumber) -> Pitch {
  Pitch { key, hertz: acoustics.frequency(bench.tuning, key) }
}

fn pluck(key: KeyNumber) {
  Strings.pluck(pitch_of(key))
  @pluck_count += 1
}

task follow_tuning {
  restart on @pitches, @pluck_count

  Strings.sustain(@pitches)
}

// A key that's let go in another window is never reported.
task lift_on_blur {
  loop {
    await Window.wait_for(["blur"])
    lift_all()
  }
}

pub fn press(finger: Finger, key: KeyNumber) {
  @fingers[finger] = key
  pluck(key)
}

pub fn lift(finger: Finger) { _ = @fingers.swap_remove(finger) }

pub fn lift_all() { @fingers.clear() }
