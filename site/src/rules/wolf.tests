import ./temperaments { Temperament }

expect Temperament.all.map(it => seat(it.tuning())) == [8, 8, 8, none, none, none, none]

test "the wolf can go from any seat to any other, and A stays at concert pitch" {
  var tuning = each(Temperament.pythagorean, :meantone).tuning()
  (first, second) = (each(0..12), each(0..12))
  expect trade_seats(edit tuning, 8, first) and trade_seats(edit tuning, first, second)
  expect seat(tuning) == second and tuning.offsets[notes.note_a] == 0
}

test "a locked third keeps the wolf out of its four fifths" {
  var tuning = Temperament.meantone.tuning()
  tuning.toggle_lock(Interval { root: 0, kind: :major_third })
  to = each(0..12)
  expect trade_seats(edit tuning, 8, to) == (to >= 4)
}

test "between two fifths that are equally sour, the wolf stays where it was put" {
  tuning = Tuning.from_offsets([0, 500, 0, 0, 500, 0, 0, 0, 0, 0, 0, 0]) else panic("it's in range")
  expect seat(tuning) == 1 and seat(tuning, preferred: 4) == 4
}
