// A tuning as text for an address. It has the twelve offsets, and then the number of each locked
// interval, with dots between them.
import ./intervals { Offsets }
import ./tuning { Tuning }

pub fn write(tuning: Tuning) -> Text {
  locked = tuning.locks.filter_map(lock => intervals.all.find(lock.interval))
  (tuning.offsets.map(offset => "{offset}") + locked.map(number => "{number}")).join(".")
}

pub fn parse(text: Str) -> Tuning? {
  parts = text.split('.').list()
  var offsets: Offsets = [0; 12]
  for note in 0..12 { offsets[note] = try parts.get(note)?.to_int() }

  var tuning = try Tuning.from_offsets(offsets)
  for part in parts[12..] {
    interval = try intervals.all.get(try part.to_int())
    if not tuning.is_locked(interval) { tuning.toggle_lock(interval) }
  }

  tuning
}
