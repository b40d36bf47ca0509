// The music stand, which has her own piece while it's in use.
import ../rules/own_piece { OwnPiece }

pub var piece: OwnPiece? = none

pub live is_in_use = @piece is not none
pub live bars = @piece?.bars() else []

pub fn use(take new_piece: OwnPiece) { @piece = new_piece }

pub fn put_away() { @piece = none }
