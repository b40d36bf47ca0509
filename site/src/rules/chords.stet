// Chords, their names, and the error score that a tuning gets for them.
import ./intervals { Interval }
import ./notes { KeyNumber, Note }
import ./spelling { Spelling }
import ./tuning { Tuning }

// This many chords count as "just played".
pub const memory = 12

pub table Quality | label: Str      | suffix: Str {
  major           | "major"         | ""
  minor           | "minor"         | "m"
  open_fifth      | "fifth"         | "5"
  diminished      | "diminished"    | "°"
  augmented       | "augmented"     | "+"
  suspended       | "suspended"     | "sus"
  seventh         | "seventh"       | "7"
  minor_seventh   | "minor seventh" | "m7"
  major_seventh   | "major seventh" | "maj7"
}

// How many fifths above the root each note is, which gives both its key and its name.
pub table fifths(quality: Quality) -> List<Int> {
  :major         => [0, 4, 1]
  :minor         => [0, -3, 1]
  :open_fifth    => [0, 1]
  :diminished    => [0, -3, -6]
  :augmented     => [0, 4, 8]
  :suspended     => [0, -1, 1]
  :seventh       => [0, 4, 1, -2]
  :minor_seventh => [0, -3, 1, -2]
  :major_seventh => [0, 4, 1, 5]
}

// A note that has no spelling here goes by the table's name.
pub data Chord { keys: List<KeyNumber>, spellings: List<Spelling> = [] }

// The chord in close position, with its root in the octave below middle C.
pub fn Chord.on(root: Note, quality: Quality) -> Chord {
  Chord.over(root, fifths(quality).map(step => spelling.above(spelling.at_table(root), step)))
}

// The bass is in the octave below middle C, and each other note is within an octave above it.
pub fn Chord.over(bass: Note, take spellings: List<Spelling>) -> Chord {
  claim result.keys[0] == notes.tenor_key(bass)
  claim every key in result.keys { result.keys[0] <= key < result.keys[0] + 12 }
  claim every note: Note {
    result.has(note) == (note == bass or spellings.any(it => spelling.note(it) == note))
  }

  lowest = notes.tenor_key(bass)
  upper = List.filled_by(11, step => KeyNumber(lowest + 1 + step))
  keys = [lowest] + upper.filter(key => spellings.any(it => spelling.note(it) == notes.of_key(key)))

  // Each other note has a key in that octave.
  prove every note: Note {
    note == bass or notes.of_key(upper[(7 * (note - bass)).floor_mod(12) - 1]) == note
  }

  Chord { keys, spellings }
}

// The notes that stay keep their spellings.
pub fn Chord.with_keys(self, take keys: List<KeyNumber>) -> Chord {
  var chord = Chord { keys }
  chord.spellings = @spellings.filter(it => chord.has(spelling.note(it)))
  chord
}

fn Chord.spell(self, note: Note) -> Spelling {
  @spellings.first_where(it => spelling.note(it) == note) else spelling.at_table(note)
}

pub fn Chord.key_name(self, key: KeyNumber) -> Text {
  spelling.key_name(key, @spell(notes.of_key(key)))
}

pub fn Chord.interval_name(self, interval: Interval) -> Text {
  "{spelling.name(@spell(interval.root))}–{spelling.name(@spell(interval.top()))}"
}

pub fn Chord.has(self, note: Note) -> Bool { @keys.any(key => notes.of_key(key) == note) }

// Each fifth and third among the chord's notes counts once, however the notes are doubled.
pub fn Chord.intervals(self) -> List<Interval> {
  intervals.all.filter(interval => @has(interval.root) and @has(interval.top()))
}

// The chord's notes, from the bass up.
pub fn Chord.notes(self) -> List<Note> {
  var found = List<Note>()
  for key in @keys.sorted() {
    if not found.has(notes.of_key(key)) { found.push(notes.of_key(key)) }
  }

  found
}

// The usual symbol, such as "Am7". A chord that has none is named by its notes.
pub fn Chord.name(self) -> Text {
  played = @notes()
  for root in played {
    for quality in Quality.all {
      if Chord.on(root, quality).notes().sorted() == played.sorted() {
        return notes.name(root) + quality.suffix
      }
    }
  }

  played.map(note => notes.name(note)).join("·")
}

// The error score that the page states. It's the root mean square of the errors of all the fifths
// and thirds in the chords, rounded down to a whole unit.
pub fn score(tuning: Tuning, chords: [Chord]) -> Int {
  spec count = intervals_in(chords).size
  spec total = squared_error(tuning, intervals_in(chords))
  claim result >= 0
  claim if count == 0 {
    result == 0
  } else {
    result * result * count <= total < (result + 1) * (result + 1) * count
  }

  heard = intervals_in(chords)
  if heard.is_empty() { return 0 }
  (squared_error(tuning, heard) / heard.size).isqrt()
}

pub fn intervals_in(chords: [Chord]) -> List<Interval> {
  chords.flat_map(chord => chord.intervals())
}

pub fn squared_error(tuning: Tuning, heard: [Interval]) -> Int {
  claim result >= 0

  // No sour interval goes uncounted.
  claim every interval in heard { tuning.error(interval) * tuning.error(interval) <= result }

  heard.sum(interval => tuning.error(interval) * tuning.error(interval))
}
