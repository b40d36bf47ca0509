// The tunings that history has handed down.
import ./intervals { Offsets, excess }
import ./notes { Direction, Note }
import ./tuning { Tuning }

pub table Temperament | label: Str               | date: Str {
  pythagorean         | "Pythagorean"            | "medieval"
  meantone            | "Quarter-comma meantone" | "1523"
  sixth_comma         | "Sixth-comma meantone"   | "1700s"
  werckmeister        | "Werckmeister III"       | "1691"
  kirnberger          | "Kirnberger III"         | "1779"
  vallotti            | "Vallotti"               | "1779"
  equal               | "Equal temperament"      | "today"
}

// The errors of the fifths. They begin with C–G, and the ninth is G♯–E♭.
pub table adjustments(temperament: Temperament) -> [Int; 12] {
  :pythagorean  => [0, 0, 0, 0, 0, 0, 0, 0, -720, 0, 0, 0]
  :meantone     => [-165, -165, -165, -165, -165, -165, -165, -165, 1095, -165, -165, -165]
  :sixth_comma  => [-120, -120, -120, -120, -120, -120, -120, -120, 600, -120, -120, -120]
  :werckmeister => [-180, -180, -180, 0, 0, -180, 0, 0, 0, 0, 0, 0]
  :kirnberger   => [-165, -165, -165, -165, 0, 0, -60, 0, 0, 0, 0, 0]
  :vallotti     => [-120, -120, -120, -120, -120, 0, 0, 0, 0, 0, 0, -120]
  :equal        => [-60; 12]
}

pub table story(temperament: Temperament) -> Str {
  :pythagorean  => "Eleven fifths are pure, so the twelfth has to swallow the whole excess. Most thirds are restless."
  :meantone     => "Eleven fifths are squeezed until eight major thirds are pure. That overpays, and the wolf gets the change."
  :sixth_comma  => "A gentler squeeze leaves the thirds nearly sweet, and the wolf about half the size."
  :werckmeister => "Four fifths share the excess. Every key can be played, and each has its own color."
  :kirnberger   => "C–E is pure, and the keys grow brighter as they get further from it."
  :vallotti     => "The six fifths between the naturals share the excess, and the other six are pure."
  :equal        => "Every fifth takes a twelfth of the excess. No key howls, and no third is ever still."
}

// The temperament with A at concert pitch, and nothing locked.
pub fn Temperament.tuning(self) -> Tuning {
  var offsets: Offsets = [0; 12]
  for step in 0..11 {
    fifth = intervals.fifth((notes.note_a + step) % 12)
    offsets[fifth.top()] =
      offsets[fifth.root] + adjustments(self)[fifth.root] - fifth.kind.equal_error
  }

  Tuning.from_offsets(offsets) else panic("every temperament is within a note's range")
}

pub fn recognize(tuning: Tuning) -> Temperament? {
  Temperament.all.first_where(temperament => tuning.adjustments() == adjustments(temperament))
}

pub data Turned { temperament: Temperament, seats: Int, direction: Direction } where 1 <= seats <= 6

// Counts the shorter way round, and calls six seats clockwise. Equal temperament is the same
// however it's turned, so it never counts as turned.
pub fn recognize_turned(tuning: Tuning) -> Turned? {
  for temperament in Temperament.all {
    if temperament == :equal { continue }
    for seats in 1..12 {
      if not is_turned_clockwise(tuning, temperament, seats) { continue }
      if seats <= 6 { return Turned { temperament, seats, direction: :clockwise } }
      return Turned { temperament, seats: 12 - seats, direction: :anticlockwise }
    }
  }

  none
}

fn is_turned_clockwise(tuning: Tuning, temperament: Temperament, seats: Note) -> Bool {
  for root, wanted in adjustments(temperament) {
    if tuning.error(intervals.fifth((root + seats) % 12)) != wanted { return false }
  }

  true
}

test "each temperament can be tuned, and is then recognized" (temperament: Temperament) {
  expect adjustments(temperament).sum() == -excess
  expect recognize(temperament.tuning()) == temperament
}

fn pure_major_thirds(temperament: Temperament) -> List<Text> {
  thirds = intervals.of_kind(:major_third)
  thirds.filter(third => temperament.tuning().error(third) == 0).map(third => third.name())
}

expect pure_major_thirds(:meantone).join(" ") == "C–E G–B D–F♯ A–C♯ E–G♯ E♭–G B♭–D F–A"
expect pure_major_thirds(:kirnberger) == ["C–E"]
