import ./intervals { Interval }
import ./moves
import ./notes { Note }
import ./tuning { Distance }

test "a tuning reads back with its locks" (steps: List<(Note, Distance, Interval)>) {
  var tuning = Tuning.equal()
  for (note, distance, interval) in steps {
    moves.nudge(edit tuning, note, distance)
    tuning.toggle_lock(interval)
  }

  expect parse(write(tuning)) == tuning
}

test "a damaged link gives no tuning" {
  eleven_notes = "0.".repeat(11)
  expect parse(eleven_notes + "0.35") is not none
  ending = each("", "x", "1441", "1021", "-9223372036854775808", "0.36", "0.-1", "0.")
  expect parse(eleven_notes + ending) is none
}
