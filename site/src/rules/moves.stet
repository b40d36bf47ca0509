// The changes that someone makes by hand.
import ./intervals { Interval }
import ./notes { Note }
import ./tuning { Distance, Party, Tuning, max_offset, party_where, tied_notes_move_together }

// A dragged note clicks into place when it comes this near to making an interval pure.
const snap_distance = 24

// The party alone has moved, and no further than was wanted. If it has stopped short, one unit more
// would pass a limit.
spec fn has_slid(before: Tuning, after: Tuning, party: Party, wanted: Int, moved: Int) -> Bool {
  (0 <= moved <= wanted or wanted <= moved <= 0)
    and (moved == wanted or not before.has_room(party, moved + wanted.sign()))
    and every note in 0..12 {
      after.offsets[note] == before.offset_after(party, moved, note)
    }
}

// Moves the party as much of the way as the limits allow, and returns how far that was.
fn slide(edit tuning: Tuning, party: Party, wanted: Int) -> ignorable Distance {
  proved require party.has(true) and tuning.can_move_alone(party)
  claim tuning.locks == old tuning.locks
  claim has_slid(old tuning, tuning, party, wanted, result)

  var distance: Distance = wanted.clamp(-2 * max_offset, 2 * max_offset)
  while distance != 0 {
    invariant tuning == old tuning
    invariant distance == wanted or not (old tuning).has_room(party, distance + wanted.sign())

    if tuning.shift(party, distance) { break }
    distance -= distance.sign()
  }

  distance
}

// Sharpens a note, and any that are locked to it. Returns how far they went.
pub fn nudge(edit tuning: Tuning, note: Note, distance: Int) -> ignorable Distance {
  claim tuning.locks == old tuning.locks
  claim has_slid(old tuning, tuning, (old tuning).party_of(note), distance, result)

  slide(edit tuning, tuning.party_of(note), distance)
}

// A pointer can't pick out one unit, so a drag is drawn to where it began, and to wherever one of
// the intervals that it changes is pure.
pub fn snapped(tuning: Tuning, note: Note, distance: Int) -> Int {
  party = tuning.party_of(note)
  var stops: List<Int> = [0]
  for interval in intervals.all {
    if party[interval.root] == party[interval.top()] { continue }
    error = tuning.error(interval)
    stops.push(if party[interval.root] { error } else { -error })
  }

  stops.retain(stop => (stop - distance).abs() <= snap_distance)
  stops.min_by(stop => (stop - distance).abs()) else distance
}

// Tunes the upper note to the lower, and moves the lower only if the upper runs out of room.
pub fn make_pure(edit tuning: Tuning, interval: Interval) -> Bool {
  claim tuning.locks == old tuning.locks
  claim if result { tuning.error(interval) == 0 } else { tuning == old tuning }
  claim differs_only_at(interval, old tuning, tuning)

  // It's refused only if no way of moving the two notes, and those tied to them, would do.
  claim every other: Tuning {
    if differs_only_at(interval, old tuning, other) and other.error(interval) == 0 { result }
  } by {
    tied_notes_move_together(old tuning, other, interval.root)
    tied_notes_move_together(old tuning, other, interval.top())
  }

  var trial = tuning
  slide(edit trial, tuning.party_of(interval.top()), -trial.error(interval))
  slide(edit trial, tuning.party_of(interval.root), trial.error(interval))
  if trial.error(interval) != 0 { return false }
  tuning = trial
  true
}

spec fn differs_only_at(interval: Interval, tuning: Tuning, other: Tuning) -> Bool {
  (lower, upper) = (tuning.party_of(interval.root), tuning.party_of(interval.top()))
  other.locks == tuning.locks and every note in 0..12 {
    lower[note] or upper[note] or other.offsets[note] == tuning.offsets[note]
  }
}

// Sharpens the party against the other notes. If it runs out of room, they come down instead.
pub fn shift_against_rest(edit tuning: Tuning, party: Party, distance: Int) -> Bool {
  proved require party.has(true) and party.has(false)
  claim tuning.locks == old tuning.locks
  claim if result {
    is_shifted_against_rest(old tuning, tuning, party, distance)
  } else {
    tuning == old tuning
  }

  claim every other: Tuning {
    if other.locks == old tuning.locks
        and is_shifted_against_rest(old tuning, other, party, distance) {
      result
    }
  }

  if not tuning.can_move_alone(party) { return distance == 0 }
  var trial = tuning
  rest = Distance.of(distance - slide(edit trial, party, distance)) else return false
  if not trial.shift(party_where(note => not party[note]), -rest) { return false }
  tuning = trial
  true
}

// It's as if the party alone had moved, apart from the pitch of the whole instrument.
pub spec fn is_shifted_against_rest(
  before: Tuning,
  after: Tuning,
  party: Party,
  distance: Int,
) -> Bool {
  drift = after.offsets[0] - before.offset_after(party, distance, 0)
  every note in 0..12 {
    after.offsets[note] == before.offset_after(party, distance, note) + drift
  }
}

// Moves the whole instrument toward concert pitch.
pub fn restore_pitch(edit tuning: Tuning) {
  claim tuning.locks == old tuning.locks
  claim every interval: Interval { tuning.error(interval) == (old tuning).error(interval) }

  // A stays sharp only if some note can go no flatter, and the other way round.
  claim if tuning.offsets[notes.note_a] > 0 { tuning.offsets.has(-max_offset) }
  claim if tuning.offsets[notes.note_a] < 0 { tuning.offsets.has(max_offset) }

  slide(edit tuning, [true; 12], -tuning.offsets[notes.note_a])
}
