// A piece that she has written, with one chord to a bar.
import unicode
import ./chords { Chord }
import ./notation { Written }
import ./notes { KeyNumber }

pub const max_bars = 200

// Each bar is rolled from the bass up, and rings for long enough to hear its beats.
pub const roll_step = 45ms
pub const bar_time = 1600ms

pub type Refusal =
  | no_bars
  | too_many_bars
  | unreadable(word: Text, bar: Int)
  | no_interval(word: Text, bar: Int)

// This is in semitones.
pub type Transposition = Int where -6 <= it <= 6

pub type OwnPiece {
  pub readonly text: Text,
  written: List<Written>,
  pub transposition: Transposition = 0,
}
  claim 1 <= @written.size <= max_bars

pub data Bar { name: Text, chord: Chord }

pub fn OwnPiece.parse(text: Str) -> OwnPiece {
  claim if succeeds { result.text == text and result.transposition == 0 }

  spaced = text.replace("|", " ")
  var written = List<Written>()
  for word in unicode.words(spaced) {
    if written.size == max_bars { fail Refusal.too_many_bars }
    bar = notation.parse(word) else fail Refusal.unreadable(word, written.size + 1)
    if bar.chord().intervals().is_empty() { fail Refusal.no_interval(word, written.size + 1) }
    written.push(bar)
  }

  if written.is_empty() { fail Refusal.no_bars }
  OwnPiece { text, written }
}

pub fn OwnPiece.bars(self) -> List<Bar> {
  // No bar is left out, and transposing moves each of its keys by just that many semitones.
  claim result.size == @written.size
  claim every at in 0..result.size {
    result[at].chord.keys == @written[at].chord().keys.map(key => key + @transposition)
  }

  @written.map(bar => {
    // Every key moves by the same distance, so the piece keeps its shape.
    keys = bar.chord().keys.map(key => KeyNumber(key + @transposition))
    shown = bar.transposed(@transposition)
    Bar { name: shown.name(), chord: Chord { ..shown.chord(), keys } }
  })
}
