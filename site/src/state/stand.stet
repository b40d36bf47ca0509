// The music stand, which has her own piece while it's in use.
import ../rules/own_piece { OwnPiece, Transposition }
import ./saved_work

pub var piece: OwnPiece? = saved_work.opened.piece()

// Whether it's the one that's picked in the list of pieces.
pub var is_picked = @piece is not none

// This tells even the same text, when it's used again, from the piece that's playing.
pub var change_count = 0

pub live is_in_use = @piece is not none
pub live transposition: Transposition = @piece?.transposition else 0
pub live bars = @piece?.bars() else []

pub fn use(take new_piece: OwnPiece) {
  (@piece, @is_picked) = (new_piece, true)
  @change_count += 1
}

pub fn transpose(semitones: Transposition) {
  if edit @piece is some(in_use) { in_use.transposition = semitones }
  @change_count += 1
}

pub fn set_picked(is_wanted: Bool) { @is_picked = is_wanted and @is_in_use }

pub fn put_away() { (@piece, @is_picked) = (none, false) }
