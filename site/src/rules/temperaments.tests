// These check the table of fifths against the two ways in which books give a temperament.
import ./acoustics { frequency }

const pythagorean_comma = 720
const syntonic_comma = 660

fn fifths_narrowed_by(temperament: Temperament, units: Int) -> Text {
  fifths = intervals.of_kind(:fifth).filter(fifth => temperament.tuning().error(fifth) == -units)
  fifths.map(fifth => fifth.name()).join(" ")
}

test "a regular temperament narrows every fifth alike, apart from G♯–E♭" {
  (temperament, units) = each(
    (Temperament.pythagorean, 0),
    (Temperament.meantone, syntonic_comma / 4),
    (Temperament.sixth_comma, pythagorean_comma / 6),
  )
  expect fifths_narrowed_by(temperament, units)
    == "C–G G–D D–A A–E E–B B–F♯ F♯–C♯ C♯–G♯ E♭–B♭ B♭–F F–C"
}

test fifths_narrowed_by {
  :werckmeister, pythagorean_comma / 4            => "C–G G–D D–A B–F♯"
  :werckmeister, 0                                => "A–E E–B F♯–C♯ C♯–G♯ G♯–E♭ E♭–B♭ B♭–F F–C"
  :kirnberger, syntonic_comma / 4                 => "C–G G–D D–A A–E"
  :kirnberger, pythagorean_comma - syntonic_comma => "F♯–C♯"
  :kirnberger, 0                                  => "E–B B–F♯ C♯–G♯ G♯–E♭ E♭–B♭ B♭–F F–C"
  :vallotti, pythagorean_comma / 6                => "C–G G–D D–A A–E E–B F–C"
  :vallotti, 0                                    => "B–F♯ F♯–C♯ C♯–G♯ G♯–E♭ E♭–B♭ B♭–F"
}

// The chromatic scale from C♯ to B, in whole cents above C.
fn scale_in_cents(temperament: Temperament) -> Text {
  tuning = temperament.tuning()
  ratios = List.filled_by(11, step => frequency(tuning, 61 + step) / frequency(tuning, 60))
  ratios.map(ratio => (1200.0 * ratio.log2()).to_fixed(0)).join(" ")
}

test scale_in_cents {
  :pythagorean  => "114 204 294 408 498 612 702 816 906 996 1110"
  :meantone     => "76 193 310 386 503 579 697 773 890 1007 1083"
  :sixth_comma  => "86 196 306 392 502 588 698 784 894 1004 1090"
  :werckmeister => "90 192 294 390 498 588 696 792 888 996 1092"
  :kirnberger   => "90 193 294 386 498 590 697 792 890 996 1088"
  :vallotti     => "94 196 298 392 502 592 698 796 894 1000 1090"
  :equal        => "100 200 300 400 500 600 700 800 900 1000 1100"
}

test "every turn of every temperament is recognized, and not if a note is one unit out" {
  temperament = each(Temperament.all)
  var tuning = temperament.tuning()
  expect recognize_turned(tuning) is none
  for position, seats in [1, 2, 3, 4, 5, 6, 5, 4, 3, 2, 1] {
    expect tuning.turn(:clockwise)
    direction: Direction = if position < 6 { :clockwise } else { :anticlockwise }
    if temperament == :equal {
      expect recognize(tuning) == :equal and recognize_turned(tuning) is none
    } else {
      expect recognize(tuning) is none
      expect recognize_turned(tuning) == Turned { temperament, seats, direction }
    }

    for note in 0..12 {
      var near = copy tuning
      expect near.shift(near.party_of(note), 1) and recognize_turned(near) is none
    }
  }
}
