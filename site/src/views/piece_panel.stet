// Where she picks a piece and plays it, or writes her own.
import icons { Icon }
import ../rules/notes
import ../rules/pieces { Piece }
import ../rules/typing
import ../state/hearing
import ../state/player
import ../state/recital
import ../state/stand
import ./piece_box { PieceBox }
import ./wording

// A key that's let go while a list is open is never reported, so whatever may open one lifts them.
fn lift_unless_note(event: KeyEvent) {
  if typing.key_for(event.code) is none { player.lift_all() }
}

pub view PiecePanel() {
  <section class="panel">
    <h2>"Let it play while you tune"</h2>
    <div class="controls">
      <select
        aria-label="Piece"
        value={recital.picked}
        on.change={recital.pick(value)}
        on.pointerdown={player.lift_all()}
        on.keydown={lift_unless_note(event)}
      >
        for choice in Piece.all { <option value={choice.name}>{choice.label}</option> }
        if stand.is_in_use { <option value="">"My piece"</option> }
      </select>
      if stand.is_picked {
        <label class="transpose">
          "Transpose"
          <select
            value={stand.transposition}
            on.change={hearing.in_turn(:transpose(value))}
            on.pointerdown={player.lift_all()}
            on.keydown={lift_unless_note(event)}
          >
            for steps in -6..=6 { <option value="{steps}">{wording.signed(steps)}</option> }
          </select>
        </label>
      } else {
        <select
          aria-label="Key"
          value={recital.tonic}
          on.change={recital.set_tonic(value)}
          on.pointerdown={player.lift_all()}
          on.keydown={lift_unless_note(event)}
        >
          for note in 0..12 { <option value="{note}">"in {notes.name(note)}"</option> }
        </select>
      }
      <button
        class="primary icon"
        aria-label={if player.is_performing { "Stop" } else { "Play" }}
        on.click={if player.is_performing { player.silence() } else { player.begin_piece() }}
      >
        <Icon name={if player.is_performing { icons.square } else { icons.play }}/>
      </button>
    </div>
    <PieceBox/>
  </section>
}
