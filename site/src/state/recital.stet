// Plays a piece over and over, which leaves both hands free to tune.
import ../rules/notes { Note }
import ../rules/own_piece { bar_time, roll_step }
import ../rules/pieces { Piece }
import ./hearing
import ./player
import ./stand

var own_bar: Size? = none

live is_playing_own = player.is_performing and stand.picked.is_own
pub live sounding_bar = if @is_playing_own { @own_bar } else { none }

pub fn put_away() {
  if @is_playing_own { player.silence() }
  hearing.in_turn(:put_piece_away)
}

task perform {
  run while player.is_performing
  restart on stand.picked

  picked = copy stand.picked
  loop {
    if picked.is_own {
      await play_own()
    } else {
      await play_built_in(picked.built_in, picked.tonic)
    }
  }
}

fn play_built_in(piece: Piece, tonic: Note) {
  for bar in piece.bars(tonic) {
    player.begin_bar(bar)
    for voice in pieces.pattern(piece) {
      player.play_in_bar(bar.keys[voice])
      await sleep(piece.step)
    }

    await sleep(piece.pause)
  }
}

fn play_own() {
  for position, bar in stand.bars {
    @own_bar = position
    player.begin_bar(bar.chord)
    for key in bar.chord.keys {
      player.play_in_bar(key)
      await sleep(roll_step)
    }

    await sleep(bar_time - roll_step * bar.chord.keys.size)
  }
}
