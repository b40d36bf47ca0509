// Plays a piece over and over, which leaves both hands free to tune.
import ../rules/notes { Note }
import ../rules/own_piece { bar_time, roll_step }
import ../rules/pieces { Piece }
import ./hearing
import ./player
import ./stand

// These are kept while her own piece is picked.
var built_in = Piece.prelude
pub var tonic: Note = 0

var own_bar: Size? = none

// It's none for her own piece.
pub live picked: Piece? = if stand.is_picked { none } else { @built_in }

// Whatever changes this starts the music again.
live take_number = if stand.is_picked { stand.change_count } else { 0 }

pub live sounding_bar = if player.is_performing and stand.is_picked { @own_bar } else { none }

pub fn pick(piece: Piece?) {
  stand.set_picked(piece is none)
  @built_in = piece else @built_in
}

pub fn set_tonic(note: Note) { @tonic = note }

pub fn put_away() {
  if player.is_performing and stand.is_picked { player.silence() }
  hearing.in_turn(:put_piece_away)
}

task perform {
  run while player.is_performing
  restart on @picked, @tonic, @take_number

  loop {
    if @picked is some(piece) { await play_built_in(piece) } else { await play_own() }
  }
}

fn play_built_in(piece: Piece) {
  for bar in piece.bars(@tonic) {
    player.begin_bar(bar)
    for voice in pieces.pattern(piece) {
      player.play_in_bar(bar.keys[voice])
      await sleep(piece.step)
    }

    await sleep(piece.pause)
  }
}

fn play_own() {
  for position, bar in stand.bars {
    @own_bar = position
    player.begin_bar(bar.chord)
    for key in bar.chord.keys {
      player.play_in_bar(key)
      await sleep(roll_step)
    }

    await sleep(bar_time - roll_step * bar.chord.keys.size)
  }
}
