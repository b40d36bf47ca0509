// A tuning of the twelve notes, with its locks. Only `shift` and `turn` change a pitch, so every
// drag and retuning keeps the rules that are claimed here.
import ./intervals { Interval, Offsets, excess, fifth }
import ./notes { Direction, Note }

// This is just under a quarter tone, so no key can be tuned past the next one.
pub const max_offset = 1440

// When a fifth is this narrow, its two notes are elbow to elbow at the table.
pub const narrowest_fifth = -1080

// No move can be longer than this, from one end of a note's range to the other.
pub type Distance = Int where -2 * max_offset <= it <= 2 * max_offset

// Says for each note whether it's among those that move together.
pub type Party = [Bool; 12]

// A lock remembers the error that its interval had when it was locked.
pub data Lock { interval: Interval, error: Int }

pub type Tuning { pub readonly offsets: Offsets, pub readonly locks: List<Lock> }
  claim is_playable(@offsets)
  // Locked intervals never move.
  claim every lock in @locks { lock.interval.error(@offsets) == lock.error }

pub fn is_playable(offsets: Offsets) -> Bool {
  offsets.all(offset => -max_offset <= offset <= max_offset)
    and every root in 0..12 { fifth(root).error(offsets) >= narrowest_fifth }
}

pub fn Tuning.equal() -> Tuning { Tuning { offsets: [0; 12], locks: [] } }

pub fn Tuning.from_offsets(offsets: Offsets) -> Tuning? {
  if is_playable(offsets) { Tuning { offsets, locks: [] } } else { none }
}

pub fn Tuning.error(self, interval: Interval) -> Int { interval.error(@offsets) }

// The errors of the twelve fifths, from C–G round to F–C.
pub fn Tuning.adjustments(self) -> List<Int> {
  claim result.size == 12 and every root in 0..12 { result[root] == @error(fifth(root)) }

  // Between them they take away exactly the excess.
  claim result.sum() == -excess

  List.filled_by(12, root => @error(fifth(root)))
}

pub fn Tuning.is_locked(self, interval: Interval) -> Bool {
  @locks.any(lock => lock.interval == interval)
}

pub fn Tuning.toggle_lock(edit self, interval: Interval) {
  claim @offsets == old @offsets
  claim @is_locked(interval) != old @is_locked(interval)
  claim every lock in old @locks { lock.interval == interval or @locks.has(lock) }
  claim every other: Interval {
    other == interval or @is_locked(other) == (old self).is_locked(other)
  }

  if @is_locked(interval) {
    @locks.retain(lock => lock.interval != interval)
  } else {
    @locks.push(Lock { interval, error: @error(interval) })
  }
}

// Whether the party has both ends of each locked interval, or neither.
pub fn Tuning.can_move_alone(self, party: Party) -> Bool {
  @locks.all(lock => party[lock.interval.root] == party[lock.interval.top()])
}

// The note, and all those that a chain of locks ties to it.
pub fn Tuning.party_of(self, note: Note) -> Party {
  claim result[note] and @can_move_alone(result)

  // It has no note that the locks would let it leave behind.
  claim every party: Party {
    if party[note] and @can_move_alone(party) {
      every other in 0..12 { party[other] or not result[other] }
    }
  }

  var groups = List.filled_by(12, other => other)
  for lock in @locks {
    invariant every party: Party {
      if @can_move_alone(party) {
        every one in 0..12 {
          every other in 0..12 { groups[one] != groups[other] or party[one] == party[other] }
        }
      }
    }

    (kept, merged) = (groups[lock.interval.root], groups[lock.interval.top()])
    groups = groups.map(group => if group == merged { kept } else { group })
  }

  party_where(other => groups[other] == groups[note])
}

pub fn party_where(is_member: fn(Note) -> Bool) -> Party {
  claim every note in 0..12 { result[note] == is_member(note) }

  var party = [false; 12]
  for note in 0..12 { party[note] = is_member(note) }
  party
}

// Where a note would be, if the party were sharper by this distance.
pub spec fn Tuning.offset_after(self, party: Party, distance: Int, note: Note) -> Int {
  @offsets[note] + (if party[note] { distance } else { 0 })
}

// Whether every note and fifth would then be within its limits.
pub spec fn Tuning.has_room(self, party: Party, distance: Int) -> Bool {
  every note in 0..12 {
    lower = @offset_after(party, distance, note)
    upper = @offset_after(party, distance, fifth(note).top())
    -max_offset <= lower <= max_offset and upper - lower - excess / 12 >= narrowest_fifth
  }
}

// Sharpens the party's notes. Returns false, and does nothing, if a lock or a limit is in the way.
pub fn Tuning.shift(edit self, party: Party, distance: Distance) -> Bool {
  spec wanted = shifted(old @offsets, party, distance)
  claim result == (old @can_move_alone(party) and is_playable(wanted))
  claim result == (old @can_move_alone(party) and (old self).has_room(party, distance))
  claim @offsets == if result { wanted } else { old @offsets }
  claim @locks == old @locks

  if not @can_move_alone(party) { return false }
  offsets = shifted(@offsets, party, distance)
  if not is_playable(offsets) { return false }
  @offsets = offsets
  true
}

fn shifted(offsets: Offsets, party: Party, distance: Distance) -> Offsets {
  claim every note in 0..12 {
    result[note] == offsets[note] + (if party[note] { distance } else { 0 })
  }

  var moved = offsets
  for note in 0..12 {
    if party[note] { moved[note] += distance }
  }

  moved
}

// Hands each note's offset to the next note, and so each fifth's error to the next fifth. Returns
// false, and does nothing, if that would change a locked interval.
pub fn Tuning.turn(edit self, direction: Direction) -> Bool {
  claim @locks == old @locks
  claim if result { has_turned(old self, self, direction) } else { self == old self }

  // It's refused only if no tuning at all has the same locks and the turned fifths.
  claim every other: Tuning {
    if other.locks == old @locks and has_turned(old self, other, direction) { result }
  }

  var offsets = @offsets
  for note in 0..12 { offsets[direction.next(note)] = @offsets[note] }
  if @locks.any(lock => lock.interval.error(offsets) != lock.error) { return false }
  @offsets = offsets
  true
}

// Clockwise, G–D has the error that C–G had, and so on round the table.
pub spec fn has_turned(before: Tuning, after: Tuning, direction: Direction) -> Bool {
  every root in 0..12 {
    (earlier, later) = (fifth(root), fifth((root + 1) % 12))
    match direction {
      :clockwise => after.error(later) == before.error(earlier)
      :anticlockwise => after.error(earlier) == before.error(later)
    }
  }
}

pub proof fn turning_keeps_every_figure(before: Tuning, after: Tuning, direction: Direction) {
  require has_turned(before, after, direction)
  claim is_permutation(after.adjustments(), before.adjustments())

  (plates, cut) = (before.adjustments(), if direction == :clockwise { 11 } else { 1 })
  prove after.adjustments() == plates[cut..] + plates[..cut]
}

// Every move and retuning claims that it leaves the locks alone. This is what that means to her.
pub proof fn locked_intervals_never_move(before: Tuning, after: Tuning, interval: Interval) {
  require after.locks == before.locks and before.is_locked(interval)
  claim after.offsets[interval.top()] - before.offsets[interval.top()]
    == after.offsets[interval.root] - before.offsets[interval.root]
}

pub proof fn tied_notes_move_together(before: Tuning, after: Tuning, note: Note) {
  require after.locks == before.locks

  moved = after.offsets[note] - before.offsets[note]
  claim every other in 0..12 {
    if before.party_of(note)[other] { after.offsets[other] == before.offsets[other] + moved }
  }

  prove before.can_move_alone(
    party_where(other => after.offsets[other] == before.offsets[other] + moved)
  )
}
