// Where the wolf sits, and how to move it.
import ./intervals { Interval, fifth }
import ./moves
import ./notes { Note }
import ./tuning { Distance, Party, Tuning, party_where }

// A fifth howls once it's about ten cents from pure.
pub const least_error = 300

// The wolf is the sourest fifth. Its seat is that fifth's lower note. In a tie, it keeps to the
// seat that it prefers.
pub fn seat(tuning: Tuning, preferred: Note = 0) -> Note? {
  claim (result is none) == every root in 0..12 { tuning.error(fifth(root)).abs() < least_error }
  claim if result is some(found) {
    every root in 0..12 {
      tuning.error(fifth(root)).abs() <= tuning.error(fifth(found)).abs()
    }
  }

  var sourest: Note = preferred
  for root in 0..12 {
    if tuning.error(fifth(root)).abs() > tuning.error(fifth(sourest)).abs() { sourest = root }
  }

  if tuning.error(fifth(sourest)).abs() >= least_error { sourest } else { none }
}

// Has two fifths trade errors. Returns false, and does nothing, if a lock or a limit is in the way.
pub fn trade_seats(edit tuning: Tuning, from: Note, to: Note) -> Bool {
  claim tuning.locks == old tuning.locks
  claim every root in 0..12 {
    source = if result and root == to { from } else if result and root == from { to } else { root }
    tuning.error(fifth(root)) == (old tuning).error(fifth(source))
  }

  if from == to { return true }
  distance = Distance.of(tuning.error(fifth(to)) - tuning.error(fifth(from))) else return false

  // The notes on one side of the table can go up, or those on the other side can come down.
  if not tuning.shift(notes_between(from, to), distance) {
    if not tuning.shift(notes_between(to, from), -distance) { return false }
  }

  // Only the two fifths at the ends of the party have changed.
  prove tuning.error(fifth(from)) == (old tuning).error(fifth(to))
  prove tuning.error(fifth(to)) == (old tuning).error(fifth(from))
  prove every root in 0..12 {
    root == from or root == to or tuning.error(fifth(root)) == (old tuning).error(fifth(root))
  }

  moves.restore_pitch(edit tuning)
  true
}

// The notes that sit clockwise from one fifth, as far as another.
fn notes_between(from: Note, to: Note) -> Party {
  require from != to
  claim not result[from]
    and result[fifth(from).top()]
    and result[to]
    and not result[fifth(to).top()]
  claim every root in 0..12 {
    root == from or root == to or result[root] == result[fifth(root).top()]
  }

  party_where(note => if from < to { from < note <= to } else { note > from or note <= to })
}
