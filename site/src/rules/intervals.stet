// The intervals that can be sweet or sour, and how far each is from pure.
//
// Everything is counted in the temperament units that organ builders use. There are 720 in the
// Pythagorean comma, so the well-known tunings all come out in whole numbers.
import ./notes { Note }

// Twelve pure fifths overshoot seven octaves by this much.
pub const excess = 720

// How sharp each note is, compared with equal temperament.
pub type Offsets = [Int; 12]

// `seats` is how far round the table the upper note sits. `equal_error` is the interval's error in
// equal temperament, which is positive if it's wide.
pub table Kind | label: Str    | seats: Note | semitones: Note | equal_error: Int {
  fifth        | "fifth"       | 1           | 7               | -60
  major_third  | "major third" | 4           | 4               | 420
  minor_third  | "minor third" | 9           | 3               | -480
}

// An interval also stands for its inversion, such as the fourth G–C for the fifth C–G. Octaves are
// pure, so the two are equally far out.
pub data Interval { root: Note, kind: Kind }

pub const all: List<Interval> = Kind.all.flat_map(kind => of_kind(kind))

pub fn of_kind(kind: Kind) -> List<Interval> { List.filled_by(12, root => Interval { root, kind }) }

pub fn fifth(root: Note) -> Interval { Interval { root, kind: :fifth } }

pub fn major_third(root: Note) -> Interval { Interval { root, kind: :major_third } }

pub fn Interval.top(self) -> Note { (@root + @kind.seats) % 12 }

// The fifth or third that two notes make, whichever is lower.
pub fn between(one: Note, other: Note) -> Interval? {
  all.first_where(it => (it.root, it.top()) == (one, other) or (it.root, it.top()) == (other, one))
}

pub fn Interval.name(self) -> Text { "{notes.name(@root)}–{notes.name(@top())}" }

// How many units wider than pure the interval is.
pub fn Interval.error(self, offsets: Offsets) -> Int {
  @kind.equal_error + offsets[@top()] - offsets[@root]
}

pub fn to_cents(units: Int) -> F64 {
  comma = 1200.0 * (1.5.powi(12) / 2.0.powi(7)).log2()
  F64(units) * comma / F64(excess)
}

expect Kind.all.map(kind => Interval { root: 0, kind }.name()) == ["C–G", "C–E", "C–E♭"]
expect to_cents(excess).to_fixed(2) == "23.46"

test "the errors of equal temperament agree with the pure ratios" {
  (kind, ratio) = each((Kind.fifth, 1.5), (Kind.major_third, 1.25), (Kind.minor_third, 1.2))
  cents = 100.0 * F64(kind.semitones) - 1200.0 * ratio.log2()
  expect to_cents(kind.equal_error).is_near(cents, 0.002)
}
