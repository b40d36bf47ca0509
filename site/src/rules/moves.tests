import ./intervals { fifth }
import ./temperaments { Temperament, recognize }

test "a nudge takes locked notes along, and stops at the next note's elbow" {
  var tuning = Tuning.equal()
  tuning.toggle_lock(fifth(1))
  nudge(edit tuning, 1, 1_000_000)
  expect tuning.adjustments()[..4] == [960, -60, -1080, -60]
}

test "a drag snaps to its start and to pure intervals" {
  // E is pure with A at 60, with B at -60, and with C at -420.
  stops = [20, 40, -80, -400, 200].map(distance => snapped(Tuning.equal(), 4, distance))
  expect stops == [0, 60, -60, -420, 200]
}

test "a drag doesn't snap to an interval that it can't change" {
  var tuning = Tuning.equal()
  tuning.toggle_lock(Interval { root: 0, kind: :minor_third })
  tuning.toggle_lock(Interval { root: 3, kind: :minor_third })
  tuning.toggle_lock(Interval { root: 6, kind: :minor_third })
  expect snapped(Tuning.equal(), 0, 470) == 480
  expect snapped(tuning, 0, 470) == 470
}

test "eleven pure fifths leave the whole excess in the twelfth" {
  var tuning = Tuning.equal()
  for step in 0..11 { expect make_pure(edit tuning, fifth((9 + step) % 12)) }
  expect recognize(tuning) == :pythagorean
  expect tuning != Temperament.pythagorean.tuning()
  restore_pitch(edit tuning)
  expect tuning == Temperament.pythagorean.tuning()
}

test "the lower note moves when the upper has no room" {
  var tuning = Tuning.equal()
  nudge(edit tuning, 1, 100)
  nudge(edit tuning, 2, -2000)
  nudge(edit tuning, 0, 200)
  expect make_pure(edit tuning, fifth(0))
  expect tuning.offsets[..2] == [40, 100]
}

test "a third can't be made pure while its four fifths are locked" {
  var tuning = Tuning.equal()
  for root in 0..4 { tuning.toggle_lock(fifth(root)) }
  expect not make_pure(edit tuning, Interval { root: 0, kind: :major_third })
}

test "a fifth can't be made pure while both its notes are at their neighbors' elbows" {
  var tuning = Tuning.equal()
  for (note, distance) in [(0, 100), (2, -2000), (11, 2000)] { nudge(edit tuning, note, distance) }
  expect not make_pure(edit tuning, fifth(0))
  nudge(edit tuning, 2, 100)
  nudge(edit tuning, 11, -59)
  expect not make_pure(edit tuning, fifth(0))
  nudge(edit tuning, 11, -1)
  expect make_pure(edit tuning, fifth(0))
}
