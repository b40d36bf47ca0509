// The twelve notes, and the keys of the keyboard that play them.
import ./spelling

// A note is known by its seat. C has seat 0, and each seat is a fifth above the one before.
pub type Note = Int where 0 <= it < 12

pub table Direction | step: Int {
  clockwise         | 1
  anticlockwise     | -1
}

pub fn Direction.next(self, seat: Note) -> Note {
  claim if self == :clockwise { result == (seat + 1) % 12 } else { seat == (result + 1) % 12 }

  (seat + @step).floor_mod(12)
}

// Keys have their MIDI numbers. The keyboard has four octaves, from C2 to C6.
pub const lowest_key = 36
pub const highest_key = 84
pub const tenor_c = 48

pub type KeyNumber = Int where lowest_key <= it <= highest_key

pub const note_a: Note = 3

// At the table each note has one name, which spelling.stet chooses.
const names: List<Text> = List.filled_by(12, note => spelling.name(spelling.at_table(note)))

pub fn name(note: Note) -> Text { names[note] }

// A fifth is seven semitones, and seven fifths are a semitone and some octaves. So multiplying by
// seven converts in both directions.
pub fn of_key(key: KeyNumber) -> Note { key * 7 % 12 }

pub fn semitones_above_c(note: Note) -> Int { note * 7 % 12 }

// The note's key in the octave below middle C, where beats are slow enough to count.
pub fn tenor_key(note: Note) -> KeyNumber { tenor_c + semitones_above_c(note) }

pub fn key_name(key: KeyNumber) -> Text { spelling.key_name(key, spelling.at_table(of_key(key))) }

expect names.join(" ") == "C G D A E B F♯ C♯ G♯ E♭ B♭ F"

test "the keys are named as a chromatic scale" {
  expect List.filled_by(13, step => key_name(59 + step)).join(" ")
    == "B3 C4 C♯4 D4 E♭4 E4 F4 F♯4 G4 G♯4 A4 B♭4 B4"
}

test "a note's tenor key plays that note" (note: Note) {
  expect key_name(tenor_key(note)) == "{name(note)}3"
}
