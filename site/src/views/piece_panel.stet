// Plays a piece over and over, which leaves both hands free to tune.
import icons { Icon }
import ../rules/notes { Note }
import ../rules/pieces { Piece }
import ../rules/typing
import ../state/player
import ./piece_box { PieceBox }

var piece = Piece.prelude
var tonic: Note = 0

task perform {
  run while player.is_performing
  restart on @piece, @tonic

  loop {
    for bar in @piece.bars(@tonic) {
      player.begin_bar(bar)
      for voice in pieces.pattern(@piece) {
        player.play_in_bar(bar.keys[voice])
        await sleep(@piece.step)
      }

      await sleep(@piece.pause)
    }
  }
}

// A key that's let go while a list is open is never reported, so whatever may open one lifts them.
fn lift_unless_note(event: KeyEvent) {
  if typing.key_for(event.code) is none { player.lift_all() }
}

pub view PiecePanel() {
  <section class="panel">
    <h2>"Let it play while you tune"</h2>
    <div class="controls">
      <select
        aria-label="Piece"
        value={edit @piece}
        on.pointerdown={player.lift_all()}
        on.keydown={lift_unless_note(event)}
      >
        for choice in Piece.all { <option value={choice.name}>{choice.label}</option> }
      </select>
      <select
        aria-label="Key"
        value={edit @tonic}
        on.pointerdown={player.lift_all()}
        on.keydown={lift_unless_note(event)}
      >
        for note in 0..12 { <option value="{note}">"in {notes.name(note)}"</option> }
      </select>
      <button
        class="primary icon"
        aria-label={if player.is_performing { "Stop" } else { "Play" }}
        on.click={if player.is_performing { player.silence() } else { player.begin_piece() }}
      >
        <Icon name={if player.is_performing { icons.square } else { icons.play }}/>
      </button>
    </div>
    <PieceBox/>
  </section>
}
