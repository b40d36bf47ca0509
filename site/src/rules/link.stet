// A tuning and a piece as an address, which is the one text that her work is ever saved as.
import ./intervals { Offsets }
import ./own_piece { OwnPiece, Transposition }
import ./temperaments { Temperament }
import ./tuning { Tuning }

// The piece is in the fragment, since a server may refuse so long a query. Its transposition comes
// last, so a link that's been cut short can't pass for a shorter piece.
pub fn address_of(tuning: Tuning, piece: OwnPiece?) -> Href {
  in_use = piece else return "?tuning={write_tuning(tuning)}"
  "?tuning={write_tuning(tuning)}#piece={in_use.text}&transpose={in_use.transposition}"
}

// The two parts of an address, once they're decoded. Either may be damaged.
pub data Link { tuning_text: Text?, fragment: Text }

// Takes apart what `address_of` wrote. A tab that was opened with an earlier version of the page
// may have kept it without the "?tuning=", and with nothing escaped.
pub fn Link.from_address(address: Str) -> Link {
  (query, fragment) = address.cut('#')
  Link {
    tuning_text: query.strip_prefix("?tuning=") else query,
    fragment: fragment?.percent_decode() else "",
  }
}

pub fn Link.tuning(self) -> Tuning {
  parse_tuning(@tuning_text else "") else Temperament.meantone.tuning()
}

pub fn Link.has_damaged_tuning(self) -> Bool {
  @tuning_text is some(text) and parse_tuning(text) is none
}

fn Link.piece_text(self) -> Str? { @fragment.strip_prefix("piece=") }

pub fn Link.piece(self) -> OwnPiece? {
  (text, semitones) = (try @piece_text()).cut_text("&transpose=")
  var piece = OwnPiece.parse(text) catch _ { return none }
  piece.transposition = try Transposition.of(try semitones?.to_int())
  piece
}

pub fn Link.has_damaged_piece(self) -> Bool { @piece_text() is not none and @piece() is none }

// The twelve offsets, and then the number of each locked interval, with dots between them.
fn write_tuning(tuning: Tuning) -> Text {
  locked = tuning.locks.filter_map(lock => intervals.all.find(lock.interval))
  (tuning.offsets.map(offset => "{offset}") + locked.map(number => "{number}")).join(".")
}

fn parse_tuning(text: Str) -> Tuning? {
  parts = text.split('.').list()
  var offsets: Offsets = [0; 12]
  for note in 0..12 { offsets[note] = try parts.get(note)?.to_int() }

  var tuning = try Tuning.from_offsets(offsets)
  for part in parts[12..] {
    interval = try intervals.all.get(try part.to_int())
    if not tuning.is_locked(interval) { tuning.toggle_lock(interval) }
  }

  tuning
}
