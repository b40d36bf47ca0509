import ./temperaments { Temperament }

expect Temperament.all.map(it => seat(it.tuning())) == [8, 8, 8, none, none, none, none]

test "the wolf can go from any seat to any other, and A stays at concert pitch" {
  var tuning = each(Temperament.pythagorean, :meantone).tuning()
  (first, second) = (each(0..12), each(0..12))
  expect trade_seats(edit tuning, 8, first) and trade_seats(edit tuning, first, second)
  expect seat(tuning) == second and tuning.offsets[notes.note_a] == 0
}

test "a locked third keeps the wolf out of its four fifths" {
  var tuning = Temperament.meantone.tuning()
  tuning.toggle_lock(Interval { root: 0, kind: :major_third })
  to = each(0..12)
  expect trade_seats(edit tuning, 8, to) == (to >= 4)
}

test "between two fifths that are equally sour, the wolf stays where it was put" {
  tuning = Tuning.from_offsets([0, 500, 0, 0, 500, 0, 0, 0, 0, 0, 0, 0]) else panic("it's in range")
  expect seat(tuning) == 1 and seat(tuning, preferred: 4) == 4
}

test "the two sides of the table share a move that neither has room for alone" {
  var tuning = Temperament.meantone.tuning()
  moves.nudge(edit tuning, notes.note_a, -300)
  expect trade_seats(edit tuning, 8, 2)
  expect tuning.offsets == [-945, -1050, -1155, 0, 195, 90, -15, -120, -225, -630, -735, -840]
}

test "the wolf can spread the notes across their whole range, and not one unit more" {
  sharpness = each(1440, 1439)
  var tuning = Tuning.from_offsets([-721, 720, 0, 0, sharpness, 720, 0, 0, 0, 0, 0, 0])
    else panic("it's in range")
  expect trade_seats(edit tuning, 0, 2) == (sharpness == 1439)
}

test "a lock is no obstacle to a trade that moves nothing" {
  var tuning =
    Tuning.from_offsets([0, 500, 0, 0, 500, 0, 0, 0, 0, 0, 0, 0]) else panic("it's in range")
  tuning.toggle_lock(fifth(4))
  expect trade_seats(edit tuning, 1, 4)
}
