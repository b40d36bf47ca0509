import ./acoustics { frequency }
import ./moves
import ./temperaments { Temperament }
import ./tuning { Distance }

expect Chord { keys: [64, 67, 72, 76] }.name() == "C"
expect Chord { keys: [60, 62, 69, 77] }.name() == "Dm7"
expect Chord { keys: [68, 64, 72] }.name() == "E+"
expect Chord { keys: [64, 60] }.name() == "C·E"
expect Chord.on(3, :minor).intervals().map(it => it.name()) == ["A–E", "C–E", "A–C"]

test "the score is the root mean square of the errors" {
  (c_major, g_sharp_major) = (Chord.on(0, :major), Chord.on(8, :major))
  meantone = Temperament.meantone.tuning()

  // The errors are 60, 420 and 480.
  expect score(Tuning.equal(), [c_major]) == 369

  // They're 165, 0 and 165 for C major, and 1095, 1260 and 165 for G♯ major.
  expect score(meantone, [c_major]) == 134
  expect score(meantone, [g_sharp_major]) == 968
  expect score(meantone, [c_major, c_major, g_sharp_major]) == 569
}

expect score(Tuning.equal(), []) == 0
expect score(Tuning.equal(), [Chord { keys: [60, 61] }]) == 0

// Works from the keys' frequencies and the pure ratios, and knows nothing of seats or offsets.
fn score_by_ear(tuning: Tuning, chords: [Chord]) -> F64 {
  units_per_octave = 720.0 / (531441.0 / 524288.0).log2()
  var errors = List<F64>()
  for chord in chords {
    for low in 48..60 {
      for (high, ratio) in [(low + 7, 1.5), (low + 4, 1.25), (low + 3, 1.2)] {
        if [low, high].all(end => chord.keys.any(key => key % 12 == end % 12)) {
          width = frequency(tuning, high) / frequency(tuning, low)
          errors.push(units_per_octave * (width / ratio).log2())
        }
      }
    }
  }

  if errors.is_empty() { return 0.0 }
  (errors.sum(error => error * error) / F64(errors.size)).sqrt()
}

test "the score agrees with one that's worked out from the frequencies" (
  nudges: [(Note, Distance); 6],
  chords: List<Chord>,
) {
  var tuning = Tuning.equal()
  for (note, distance) in nudges { moves.nudge(edit tuning, note, distance) }

  // A third is pure at 660.04 units from four pure fifths, which the page takes as 660.
  expect -0.05 < score_by_ear(tuning, chords) - F64(score(tuning, chords)) < 1.05
}
