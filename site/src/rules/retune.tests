import ./chords { Quality }
import ./temperaments { recognize }
import ./wolf
import ./moves

fn triads(roots: [Note]) -> List<Chord> { roots.map(root => Chord.on(root, :major)) }

test "with nothing locked, each temperament is reached exactly from each other" {
  (from, to) = (each(Temperament.all), each(Temperament.all))
  expect approach(from.tuning(), to) == to.tuning()
}

test "rounding shares out what a locked third leaves" {
  var tuning = Temperament.meantone.tuning()
  tuning.toggle_lock(Interval { root: 0, kind: :major_third })
  rounded = approach(tuning, :equal).adjustments()
  expect rounded[..4] == [-165; 4]

  // Eight fifths can't share the last 60 units exactly.
  expect rounded[4..].sorted() == [-8, -8, -8, -8, -7, -7, -7, -7]
}

test "the three chords of one key can all be pure, even where the wolf sat" {
  played = triads([7, 8, 9])
  tuning = favor(Temperament.meantone.tuning(), played)
  expect squared_error(tuning, chords.intervals_in(played)) == 0

  // As in any just intonation, the wolf moves to the fifth on the scale's second degree.
  expect wolf.seat(tuning) == 10 and tuning.error(fifth(10)) == -660
}

test "favoring all twelve keys gives equal temperament" {
  played = triads(List.filled_by(12, root => Note(root)))
  expect recognize(favor(Temperament.meantone.tuning(), played)) == :equal
}

test "the thirds split the error of a locked wolf" {
  var tuning = Temperament.pythagorean.tuning()
  tuning.toggle_lock(fifth(8))
  favored = favor(tuning, triads([8]))
  expect Chord.on(8, :major).intervals().map(it => favored.error(it)) == [-720, -360, -360]
}

// If the search could get stuck short of the best, where it ended would depend on where it began.
test "the best cost is found from any start" (
  locked: [Interval; 3],
  nudges: [(Note, Distance); 4],
  shapes: [(Note, Quality); 4],
) {
  set_time_limit(120s)
  var tuning = Temperament.meantone.tuning()
  for interval in locked { tuning.toggle_lock(interval) }
  var other = copy tuning
  for (note, distance) in nudges { moves.nudge(edit other, note, distance) }

  played = shapes.map(((root, quality)) => Chord.on(root, quality))
  heard = chords.intervals_in(played)
  expect squared_error(favor(tuning, played), heard) == squared_error(favor(other, played), heard)
}

test "the search skips a party only if moving it either way would raise the cost" (
  nudges: [(Note, Distance); 4],
  shapes: List<(Note, Quality)>,
  temperament: Temperament,
  party: Party,
) {
  var tuning = temperament.tuning()
  for (note, distance) in nudges { moves.nudge(edit tuning, note, distance) }
  heard = chords.intervals_in(shapes.map(((root, quality)) => Chord.on(root, quality)))
  goal = Goal(heard, temperaments.adjustments(temperament))
  step = each(1, 32, 256)
  if goal.is_stuck(tuning, party, step) {
    for distance in [step, -step] {
      var moved = copy tuning
      if moved.shift(party, distance) { expect goal.cost(moved) > goal.cost(tuning) }
    }
  }
}

// With most of the circle locked, there are few enough tunings to try them all.
test "no tuning scores better than the favored one" {
  set_time_limit(120s)
  var start = Tuning.equal()
  for root in 3..12 { start.toggle_lock(fifth(root)) }
  played = [Chord.on(1, :major), Chord.on(1, :minor), Chord.on(0, :major), Chord.on(2, :seventh)]
  heard = chords.intervals_in(played)

  var least = squared_error(start, heard)
  for g in -400..=400 {
    for d in -400..=400 {
      other = Tuning.from_offsets([0, g, d, 0, 0, 0, 0, 0, 0, 0, 0, 0]) else continue
      least = min(least, squared_error(other, heard))
    }
  }

  expect squared_error(favor(start, played), heard) == least
  expect least < squared_error(start, heard)
}
