import ./temperaments { Temperament }

expect Chord { keys: [64, 67, 72, 76] }.name() == "C"
expect Chord { keys: [60, 62, 69, 77] }.name() == "Dm7"
expect Chord { keys: [68, 64, 72] }.name() == "E+"
expect Chord { keys: [64, 60] }.name() == "C·E"
expect Chord.on(3, :minor).intervals().map(it => it.name()) == ["A–E", "C–E", "A–C"]

test "the score is the root mean square of the errors" {
  (c_major, g_sharp_major) = (Chord.on(0, :major), Chord.on(8, :major))
  meantone = Temperament.meantone.tuning()

  // The errors are 60, 420 and 480.
  expect score(Tuning.equal(), [c_major]) == 369

  // They're 165, 0 and 165 for C major, and 1095, 1260 and 165 for G♯ major.
  expect score(meantone, [c_major]) == 134
  expect score(meantone, [g_sharp_major]) == 968
  expect score(meantone, [c_major, c_major, g_sharp_major]) == 569
}

expect score(Tuning.equal(), []) == 0
expect score(Tuning.equal(), [Chord { keys: [60, 61] }]) == 0
