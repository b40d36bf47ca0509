// Where she picks a piece and plays it, or writes her own.
import icons { Icon }
import ../rules/notes
import ../rules/pieces { Piece }
import ../rules/typing
import ../state/hearing
import ../state/player
import ../state/stand
import ./piece_box { PieceBox }
import ./wording

// This stands for her own piece in the list, where each built-in one goes by its name.
const own_option = ""

fn pick(option: Str) {
  if Piece.from_name(option) is some(piece) { stand.pick_built_in(piece) } else { stand.pick_own() }
}

pub view PiecePanel() {
  live option: Text = if stand.picked.is_own { own_option } else { stand.picked.built_in.name }

  <section class="panel">
    <h2>"Let it play while you tune"</h2>
    <div class="controls">
      <DropDown aria-label="Piece" value={@option} on.change={pick(value)}>
        for choice in Piece.all { <option value={choice.name}>{choice.label}</option> }
        if stand.is_in_use { <option value={own_option}>"My piece"</option> }
      </DropDown>
      if stand.picked.is_own {
        <label class="transpose">
          "Transpose"
          <DropDown value={stand.transposition} on.change={hearing.in_turn(:transpose(value))}>
            for steps in -6..=6 { <option value="{steps}">{wording.signed(steps)}</option> }
          </DropDown>
        </label>
      } else {
        <DropDown aria-label="Key" value={stand.picked.tonic} on.change={stand.pick_tonic(value)}>
          for note in 0..12 { <option value="{note}">"in {notes.name(note)}"</option> }
        </DropDown>
      }
      <button
        class="primary icon"
        aria-label={if player.is_performing { "Stop" } else { "Play" }}
        on.click={if player.is_performing { player.silence() } else { player.begin_piece() }}
      >
        <Icon name={if player.is_performing { icons.square } else { icons.play }}/>
      </button>
    </div>
    <PieceBox/>
  </section>
}

// A key that's let go while a list is open is never reported, so whatever may open one lifts them.
view DropDown(children: view(), ...select) {
  <select
    ...
    on.pointerdown={player.lift_all()}
    on.keydown={if typing.key_for(event.code) is none { player.lift_all() }}
  >
    children()
  </select>
}
