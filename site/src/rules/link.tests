import ./intervals { Interval }
import ./moves
import ./notes { Note }
import ./tuning { Distance }

test "a tuning reads back with its locks" (steps: List<(Note, Distance, Interval)>) {
  var tuning = Tuning.equal()
  for (note, distance, interval) in steps {
    moves.nudge(edit tuning, note, distance)
    tuning.toggle_lock(interval)
  }

  expect Link.from_address(address_of(tuning, none)).tuning() == tuning
  expect parse_tuning(write_tuning(tuning)) == tuning
}

test "a damaged link gives no tuning" {
  eleven_notes = "0.".repeat(11)
  expect parse_tuning(eleven_notes + "0.35") is not none
  ending = each("", "x", "1441", "1021", "-9223372036854775808", "0.36", "0.-1", "0.")
  expect parse_tuning(eleven_notes + ending) is none
}

test "her work reads back from its address, and from what an earlier version kept" {
  var piece = OwnPiece.parse(" C+ F#/A♯ |\n\tB♭°7")
  piece.transposition = -2
  tuning = Temperament.equal.tuning()
  earlier = "0.0.0.0.0.0.0.0.0.0.0.0#"
  for text in ["{address_of(tuning, piece)}", "{earlier}piece={piece.text}&transpose=-2"] {
    expect Link.from_address(text).tuning() == tuning and Link.from_address(text).piece() == piece
  }

  expect Link.from_address(earlier) == Link.from_address(address_of(tuning, none))
}
