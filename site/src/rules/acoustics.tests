fn rate(tuning: Tuning, low: KeyNumber, high: KeyNumber) -> Text {
  pair(low, high)?.beat_rate(tuning).to_fixed(2) else "none"
}

expect frequency(Tuning.equal(), 69).to_fixed(3) == "440.000"
expect frequency(Tuning.equal(), 60).to_fixed(3) == "261.626"

test "equal temperament beats as the piano tuners' tables say" {
  // These go up from F3 by a minor third, a major third, a fourth, a fifth and both sixths.
  rates = [56, 57, 58, 60, 61, 62].map(high => rate(Tuning.equal(), 53, high))
  expect rates == ["9.42", "6.93", "0.79", "0.59", "11.00", "7.92"]

  // A tenth and a seventeenth beat just as the third does, which is how tuners check an octave.
  expect rate(Tuning.equal(), 53, each(69, 81)) == "6.93"
  expect rate(Tuning.equal(), 53, each(53, 54, 55, 59, 63, 64, 65)) == "none"
}

test "an interval that has no error doesn't beat" (interval: Interval) {
  var tuning = Tuning.equal()
  expect tuning.shift(tuning.party_of(interval.top()), -tuning.error(interval))
  expect tenor_pair(interval).interval == interval
  expect tenor_pair(interval).beat_rate(tuning) < 0.002
}

test "no key can be tuned past the next one" {
  expect intervals.to_cents(2 * tuning.max_offset) < 100.0
}

test "a chord with doubled notes has one pair for each interval" {
  chord = Chord { keys: [64, 48, 55, 60] }
  expect pairs_among(chord.keys).map(it => it.name(chord)) == ["C3–G3", "C3–E4", "G3–E4"]
  expect pairs_among([48, 60, 62]).is_empty()
}
