const c_to_e = Interval { root: 0, kind: :major_third }

expect Tuning.equal().adjustments() == List.filled(12, -60)

test "sharpening G widens the fifth below it, and narrows the one above" {
  var tuning = Tuning.equal()
  expect tuning.shift(tuning.party_of(1), 60)
  expect tuning.adjustments()[..3] == [0, -120, -60]
}

test "a chain of locks makes one party, in whatever order they were made" {
  var tuning = Tuning.equal()
  for interval in [fifth(4), fifth(11), c_to_e, fifth(7)] { tuning.toggle_lock(interval) }
  expect tuning.party_of(5) == party_where(note => note is 11 | 0 | 4 | 5)
  expect tuning.party_of(2) == party_where(note => note == 2)
}

test "one end of an interval can't move until it's unlocked" {
  var tuning = Tuning.equal()
  only_e = party_where(note => note == 4)
  tuning.toggle_lock(c_to_e)
  expect not tuning.shift(only_e, -420)
  tuning.toggle_lock(c_to_e)
  expect tuning.shift(only_e, -420)
  expect tuning.error(c_to_e) == 0
}

test "a note stops at its neighbor's elbow, and short of a quarter tone" {
  var tuning = Tuning.equal()
  expect not tuning.shift(tuning.party_of(0), 1021)
  expect tuning.shift(tuning.party_of(0), 1020)
  expect not tuning.shift([true; 12], 421)
  expect tuning.shift([true; 12], 420)
}
