// The music stand. It has her own piece while that's in use, and knows which piece is picked.
import ../rules/notes { Note }
import ../rules/own_piece { OwnPiece, Transposition }
import ../rules/pieces { Piece }
import ./saved_work

// What the Play button plays. Music that's playing starts again whenever this changes.
pub data Pick {
  is_own: Bool,
  // These two are kept while her own piece is picked.
  built_in: Piece = :prelude,
  tonic: Note = 0,
  // This tells her piece from the one that's playing, even if she has used the same text again.
  own_version: Int = 0,
}

pub var piece: OwnPiece? = saved_work.opened.piece()
pub var picked = Pick { is_own: @piece is not none }

pub live is_in_use = @piece is not none
pub live transposition: Transposition = @piece?.transposition else 0
pub live bars = @piece?.bars() else []

pub fn pick_built_in(choice: Piece) { (@picked.is_own, @picked.built_in) = (false, choice) }

pub fn pick_tonic(note: Note) { @picked.tonic = note }

pub fn pick_own() { @picked.is_own = @is_in_use }

pub fn use(take new_piece: OwnPiece) {
  @piece = new_piece
  @picked.is_own = true
  @picked.own_version += 1
}

pub fn transpose(semitones: Transposition) {
  if edit @piece is some(in_use) { in_use.transposition = semitones }

  // She may have picked a built-in piece while this waited its turn, and that plays on.
  if @picked.is_own { @picked.own_version += 1 }
}

pub fn put_away() { (@piece, @picked.is_own) = (none, false) }
