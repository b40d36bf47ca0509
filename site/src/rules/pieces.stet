// Music for the harpsichord to play by itself. Each bar is one chord, which is broken in a pattern.
import ./chords { Chord }
import ./notes { KeyNumber, Note }

// `step` is the time between notes, and `pause` is how much longer a bar's last note rings.
pub table Piece | label: Str             | step: Duration | pause: Duration {
  prelude       | "Bach’s first prelude" | 210ms          | 0ms
  canon         | "Pachelbel’s chords"   | 240ms          | 0ms
  folia         | "La Folia (minor)"     | 45ms           | 1700ms
  tour          | "All twelve keys"      | 70ms           | 1600ms
}

// The order in which a bar's keys are plucked, where 0 is the bass.
pub table pattern(piece: Piece) -> List<Size> {
  :prelude        => [0, 1, 2, 3, 4, 2, 3, 4, 0, 1, 2, 3, 4, 2, 3, 4]
  :canon          => [0, 1, 2, 3, 2, 1, 2, 3]
  :folia or :tour => [0, 1, 2, 3]
}

// These are the first eleven bars of BWV 846, which end on the dominant and so lead back.
const prelude: List<List<Int>> = [
  [60, 64, 67, 72, 76], [60, 62, 69, 74, 77], [59, 62, 67, 74, 77], [60, 64, 67, 72, 76],
  [60, 64, 69, 76, 81], [60, 62, 66, 69, 74], [59, 62, 67, 74, 79], [59, 60, 64, 67, 72],
  [57, 60, 64, 67, 72], [50, 57, 62, 66, 72], [55, 59, 62, 67, 71],
]

const canon: List<List<Int>> = [
  [60, 67, 72, 76], [55, 62, 71, 74], [57, 64, 69, 72], [52, 59, 67, 71],
  [53, 60, 65, 69], [48, 55, 64, 67], [53, 60, 65, 69], [55, 62, 67, 71],
]

const folia: List<List<Int>> = [
  [48, 63, 67, 72], [55, 62, 67, 71], [48, 63, 67, 72], [46, 65, 70, 74],
  [51, 67, 70, 75], [46, 65, 70, 74], [48, 63, 67, 72], [55, 62, 67, 71],
]

const tour: List<List<Int>> = List.filled_by(12, root => {
  bass = notes.tenor_key(root)
  [bass, bass + 7, bass + 12, bass + 16]
})

table bars_in_c(piece: Piece) -> List<List<Int>> {
  :prelude => prelude
  :canon   => canon
  :folia   => folia
  :tour    => tour
}

pub fn Piece.bars(self, tonic: Note) -> List<Chord> {
  // Above E♭, the prelude would run off the top of the keyboard.
  rise = notes.semitones_above_c(tonic)
  shift = if rise <= 3 { rise } else { rise - 12 }
  bars_in_c(self).map(bar => Chord { keys: bar.map(key => KeyNumber(key + shift)) })
}

fn harmony(piece: Piece, tonic: Note) -> Text { piece.bars(tonic).map(bar => bar.name()).join(" ") }

expect harmony(:prelude, 0) == "C Dm7 G7 C Am D7 G Cmaj7 Am7 D7 G"
expect harmony(:canon, 2) == "D A Bm F♯m G D G A"
expect harmony(:folia, 2) == "Dm A Dm C F C Dm A"
expect harmony(:tour, 11) == "F C G D A E B F♯ C♯ G♯ E♭ B♭"

test "every piece fits the keyboard and its own pattern, in every key" {
  piece = each(Piece.all)
  expect piece.bars(each(0..12)).all(bar => pattern(piece).max() == bar.keys.size - 1)
}
