// A tuning and a piece as an address.
import ./intervals { Offsets }
import ./own_piece { OwnPiece, Transposition }
import ./tuning { Tuning }

// The piece is in the fragment, since a server may refuse so long a query. Its transposition comes
// last, so a link that's been cut short can't pass for a shorter piece.
pub fn address_of(tuning: Tuning, piece: OwnPiece?) -> Href {
  in_use = piece else return "?tuning={write(tuning)}"
  "?tuning={write(tuning)}#piece={in_use.text}&transpose={in_use.transposition}"
}

pub fn mentions_piece(fragment: Str) -> Bool { fragment.starts_with("piece=") }

// The fragment of that address, once it's decoded.
pub fn write_piece(piece: OwnPiece?) -> Text {
  in_use = piece else return ""
  "piece={in_use.text}&transpose={in_use.transposition}"
}

pub fn parse_piece(fragment: Str) -> OwnPiece? {
  (text, semitones) = (try fragment.strip_prefix("piece=")).cut_text("&transpose=")
  var piece = OwnPiece.parse(text) catch _ { return none }
  piece.transposition = try Transposition.of(try semitones?.to_int())
  piece
}

// The twelve offsets, and then the number of each locked interval, with dots between them.
pub fn write(tuning: Tuning) -> Text {
  locked = tuning.locks.filter_map(lock => intervals.all.find(lock.interval))
  (tuning.offsets.map(offset => "{offset}") + locked.map(number => "{number}")).join(".")
}

pub fn parse(text: Str) -> Tuning? {
  parts = text.split('.').list()
  var offsets: Offsets = [0; 12]
  for note in 0..12 { offsets[note] = try parts.get(note)?.to_int() }

  var tuning = try Tuning.from_offsets(offsets)
  for part in parts[12..] {
    interval = try intervals.all.get(try part.to_int())
    if not tuning.is_locked(interval) { tuning.toggle_lock(interval) }
  }

  tuning
}
