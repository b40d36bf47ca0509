// What a tuning sounds like: each key's frequency, and the beats between two keys.
import ./chords { Chord }
import ./intervals { Interval, Kind }
import ./notes { KeyNumber, highest_key, lowest_key }
import ./tuning { Tuning }

const concert_a_key = 69
const concert_a_hertz = 440.0

// As a tuner does, this sets one octave and copies it to the others.
pub fn frequency(tuning: Tuning, key: KeyNumber) -> F64 {
  var hertz = bass_frequency(tuning, lowest_key + key % 12)
  for _ in 0..(key - lowest_key) / 12 { hertz = 2.0 * hertz }
  hertz
}

fn bass_frequency(tuning: Tuning, key: KeyNumber) -> F64 {
  cents = 100.0 * F64(key - concert_a_key) + intervals.to_cents(tuning.offsets[notes.of_key(key)])
  concert_a_hertz * (cents / 1200.0).exp2()
}

pub proof fn octaves_are_pure(tuning: Tuning, key: KeyNumber) {
  require key + 12 <= highest_key
  claim identical(frequency(tuning, key + 12), 2.0 * frequency(tuning, key))
}

// Two keys that sound one of the intervals, perhaps inverted or spread over several octaves. If it
// were pure, these two overtones would have the same pitch.
pub data Pair {
  interval: Interval,
  low: KeyNumber,
  high: KeyNumber,
  low_overtone: Int,
  high_overtone: Int,
}

// The pure ratio for a number of semitones within an octave.
table pure_ratio(semitones: Int) -> (Int, Int)? {
  3    => (6, 5)
  4    => (5, 4)
  5    => (4, 3)
  7    => (3, 2)
  8    => (8, 5)
  9    => (5, 3)
  else => none
}

// This is none for an octave, which never beats, and for a dissonance, which is never still.
pub fn pair(low: KeyNumber, high: KeyNumber) -> Pair? {
  if low >= high { return none }
  (upper, lower) = try pure_ratio((high - low) % 12)
  interval = try intervals.between(notes.of_key(low), notes.of_key(high))
  spread = upper * 2.pow((high - low) / 12)
  common = spread.gcd(lower)
  Pair { interval, low, high, low_overtone: spread / common, high_overtone: lower / common }
}

// The interval as it's played from the octave below middle C.
pub fn tenor_pair(interval: Interval) -> Pair {
  low = notes.tenor_key(interval.root)
  pair(low, low + interval.kind.semitones) else panic("every kind of interval has a pure ratio")
}

// How many times a second the two overtones go in and out of step.
pub fn Pair.beat_rate(self, tuning: Tuning) -> F64 {
  from_low = F64(@low_overtone) * frequency(tuning, @low)
  from_high = F64(@high_overtone) * frequency(tuning, @high)
  (from_low - from_high).abs()
}

// How many units wider than pure the keys are. Inverting a narrow interval makes a wide one.
pub fn Pair.error(self, tuning: Tuning) -> Int {
  error = tuning.error(@interval)
  if notes.of_key(@low) == @interval.root { error } else { -error }
}

pub fn Pair.name(self, chord: Chord) -> Text { "{chord.key_name(@low)}–{chord.key_name(@high)}" }

// Gives one pair for each interval among the keys. Where a note is doubled, it's the pair with the
// lowest overtones, since those beat loudest.
pub fn pairs_among(keys: [KeyNumber]) -> List<Pair> {
  pairs = keys.flat_map(low => keys.filter_map(high => pair(low, high)))
  intervals.all.filter_map(interval => {
    pairs
      .filter(it => it.interval == interval)
      .min_by(it => (it.low_overtone * it.high_overtone, it.low))
  })
}
