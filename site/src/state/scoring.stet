// The chords that are scored, and their score. They're her piece's bars while it's in use, and
// otherwise the chords that she has just played.
import ../rules/chords { Chord }
import ./bench
import ./recent
import ./stand

// The claims in app.stet name this. They aren't proved if it reads a live value such as stand.bars.
pub live judged: List<Chord> = if stand.piece is some(piece) {
  piece.bars().map(bar => bar.chord)
} else {
  recent.played
}

pub live score = chords.score(bench.tuning, @judged)
