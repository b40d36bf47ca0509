// What the page asks of its instrument. Tests put a silent one behind this port, and listen in.
import ../rules/notes { KeyNumber }

pub data Pitch { key: KeyNumber, hertz: F64 }

pub port Strings {
  pluck(pitch: Pitch)

  // These strings go on ringing, at these pitches, and all the others are damped.
  sustain(pitches: [Pitch])
}
