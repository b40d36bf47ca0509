// Where the wolf sits, and how to move it.
import ./intervals { Interval, fifth, major_third }
import ./moves
import ./notes { Direction, Note }
import ./tuning { Party, Tuning, has_turned, party_where }

// A fifth howls once it's about ten cents from pure.
pub const least_error = 300

// The wolf is the sourest fifth. Its seat is that fifth's lower note. In a tie, it keeps to the
// seat that it prefers.
pub fn seat(tuning: Tuning, preferred: Note = 0) -> Note? {
  claim (result is none) == every root in 0..12 { tuning.error(fifth(root)).abs() < least_error }
  claim if result is some(found) {
    every root in 0..12 {
      tuning.error(fifth(root)).abs() <= tuning.error(fifth(found)).abs()
    }
  }

  claim if result is some(found) {
    found == preferred or tuning.error(fifth(preferred)).abs() < tuning.error(fifth(found)).abs()
  }

  var sourest: Note = preferred
  for root in 0..12 {
    if tuning.error(fifth(root)).abs() > tuning.error(fifth(sourest)).abs() { sourest = root }
  }

  if tuning.error(fifth(sourest)).abs() >= least_error { sourest } else { none }
}

pub proof fn goes_with_its_figure(
  before: Tuning,
  after: Tuning,
  direction: Direction,
  preferred: Note,
) {
  require has_turned(before, after, direction)
  claim match seat(before, preferred) {
    some(found) => seat(after, preferred: direction.next(found)) == direction.next(found)
    none => seat(after, preferred) is none
  }
}

// A wolf that's asleep can still leave a third howling.
pub fn sourest_major_third(tuning: Tuning) -> Interval {
  claim result.kind == :major_third
  claim every root in 0..12 {
    tuning.error(major_third(root)).abs() <= tuning.error(result).abs()
  }

  // A tie goes to the first root clockwise from C.
  claim every root in 0..result.root {
    tuning.error(major_third(root)).abs() < tuning.error(result).abs()
  }

  var sourest = major_third(0)
  for root in 1..12 {
    third = major_third(root)
    if tuning.error(third).abs() > tuning.error(sourest).abs() { sourest = third }
  }

  sourest
}

// Has two fifths trade errors. Returns false, and does nothing, if a lock or a limit is in the way.
pub fn trade_seats(edit tuning: Tuning, from: Note, to: Note) -> Bool {
  claim tuning.locks == old tuning.locks
  claim if result { has_traded(old tuning, tuning, from, to) } else { tuning == old tuning }

  // It's refused only if no tuning at all has the same locks and the traded fifths.
  claim every other: Tuning {
    if other.locks == old tuning.locks and has_traded(old tuning, other, from, to) { result }
  } by {
    if from != to { trade_is_a_shift(old tuning, other, from, to) }
  }

  if from == to { return true }
  distance = tuning.error(fifth(to)) - tuning.error(fifth(from))
  if not moves.shift_against_rest(edit tuning, notes_between(from, to), distance) { return false }
  moves.restore_pitch(edit tuning)
  true
}

// The two fifths have each other's errors, and the other ten have their own.
pub spec fn has_traded(before: Tuning, after: Tuning, from: Note, to: Note) -> Bool {
  after.error(fifth(from)) == before.error(fifth(to))
    and after.error(fifth(to)) == before.error(fifth(from))
    and every root in 0..12 {
      root == from or root == to or after.error(fifth(root)) == before.error(fifth(root))
    }
}

proof fn trade_is_a_shift(before: Tuning, after: Tuning, from: Note, to: Note) {
  require from != to

  party = notes_between(from, to)
  distance = before.error(fifth(to)) - before.error(fifth(from))
  claim has_traded(before, after, from, to)
    == moves.is_shifted_against_rest(before, after, party, distance)

  if has_traded(before, after, from, to) {
    // Going round the table, each fifth fixes the next note. So only the pitch of C is free.
    prove every note in 0..12 {
      after.offsets[note] - before.offset_after(party, distance, note)
        == after.offsets[0] - before.offset_after(party, distance, 0)
    }
  }
}

// The notes that sit clockwise from one fifth, as far as another.
fn notes_between(from: Note, to: Note) -> Party {
  require from != to
  claim not result[from]
    and result[fifth(from).top()]
    and result[to]
    and not result[fifth(to).top()]
  claim every root in 0..12 {
    root == from or root == to or result[root] == result[fifth(root).top()]
  }

  party_where(note => if from < to { from < note <= to } else { note > from or note <= to })
}
