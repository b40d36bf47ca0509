// The chords that she has just played, with the oldest first.
import ../rules/chords { Chord, memory }
import ./stand

pub var played: List<Chord> = []

// The keys of a chord never land together, so the last chord can grow until a key is let go.
var is_growing = false

pub fn grow(chord: Chord) {
  // What she plays while her piece is in use isn't remembered.
  claim if stand.is_in_use { @played == old @played }

  if stand.is_in_use or chord.intervals().is_empty() { return }
  if @is_growing { _ = @played.pop() }
  @played.push(chord)
  if @played.size > memory { _ = @played.remove(0) }
  @is_growing = true
}

pub fn finish_chord() { @is_growing = false }

pub fn add(chord: Chord) {
  finish_chord()
  grow(chord)
  finish_chord()
}

pub fn forget(position: Size) {
  _ = @played.remove(position)
  if position == @played.size { finish_chord() }
}

pub fn forget_all() {
  finish_chord()
  @played = []
}
