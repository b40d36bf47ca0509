import widgets/shortcuts { Command }
import widgets/tooltips
import ./rules/workbench { Workbench }
import ./sound/harpsichord { Harpsichord }
import ./sound/strings { Strings }
import ./state/bench
import ./state/hearing
import ./state/player
import ./state/recent
import ./state/scoring
import ./state/stand
import ./state/tuner
import ./views/beats_panel { BeatsPanel }
import ./views/chord_pads { ChordPads }
import ./views/explanation { Explanation }
import ./views/interval_buttons
import ./views/keyboard { Keyboard }
import ./views/ledger { Ledger }
import ./views/messages { Messages }
import ./views/piece_panel { PiecePanel }
import ./views/rounding_question { RoundingQuestion }
import ./views/score_panel { ScorePanel }
import ./views/table { Table }
import ./views/temperament_panel { TemperamentPanel }
import ./views/toolbar { Toolbar }
import ./views/turn_buttons { TurnButtons }
import ./views/wolf_report { WolfReport }

with Strings = Harpsichord {}

// Nothing starts again with a new workbench, which would know nothing of her locks.
claim never uses Workbench.new except [bench.work]

// Apart from Undo and Redo, only a plate or a padlock button locks or unlocks anything.
claim never uses Workbench.toggle_lock except [table.Plate, interval_buttons.LockButton]

// A retuning is judged by the chords that the page lists, which are her piece's if it's in use.
claim before bench.favor(played) { played == scoring.judged }
claim before bench.round(played) { played == scoring.judged }
claim never uses Workbench.favor except [bench.favor]
claim never uses Workbench.round except [bench.round]

// Nothing adds to those chords, or retunes for them, ahead of a key that may have been legato.
claim never uses recent.grow except [hearing.catch_up]
claim never uses bench.favor except [hearing.catch_up]
claim never uses bench.round except [hearing.catch_up]

// Nor does her piece come, move or go out of turn.
claim never uses stand.use except [hearing.catch_up]
claim never uses stand.transpose except [hearing.catch_up]
claim never uses stand.put_away except [hearing.catch_up]

// `choose` pays no heed to the score, so she has to pick a temperament, or press "Round it anyway".
claim never uses Workbench.choose except [TemperamentPanel, rounding_question.RoundAnyway]

// Nor does a turn, so she has to press one of its two buttons.
claim never uses Workbench.turn except [turn_buttons.TurnButton]

type Shortcut = undo | redo | stop

const commands: List<Command<Shortcut>> = [
  Command { id: :undo, label: "Undo", keys: "mod+z" },
  Command { id: :redo, label: "Redo", keys: "mod+shift+z" },
  Command { id: :stop, label: "Cancel a drag, or stop the sound", keys: "escape" },
]

var listener = shortcuts.Listener()

// This stands apart so that the claims about retuning needn't be proved through the shortcuts.
fn shortcut_for(event: KeyEvent) -> Shortcut? { @listener.press(event, commands) }

fn key_down(event: KeyEvent) {
  match shortcut_for(event) {
    some(:undo) => bench.undo_last()
    some(:redo) => bench.redo_last()
    some(:stop) => if bench.drag is none { player.stop_everything() } else { bench.cancel_drag() }
    none => keyboard.key_down(event)
  }
}

view Page() {
  <main class="dark" on.keydown={key_down(event)} on.keyup={keyboard.key_up(event)}>
    <div class="room">
      <header class="intro">
        <h1>"Where the Wolf Sits"</h1>
        <p>
          "Twelve pure fifths overshoot the octave, and someone has to swallow the excess. "
          <b>"Play a chord, then drag a note, or the wolf."</b>
        </p>
        <WolfReport/>
      </header>
      <div class="stage"><Table/><TurnButtons/><Toolbar/></div>
      <section class="instrument" aria-label="Harpsichord">
        <ChordPads/>
        <Keyboard/>
      </section>
      <div class="tuner">
        <PiecePanel/>
        <ScorePanel/>
        <BeatsPanel/>
      </div>
      <div class="history"><TemperamentPanel/></div>
    </div>
    <div class="study">
      <Explanation/>
      <Ledger/>
    </div>
    if tuner.is_asking { <RoundingQuestion/> }
    <Messages/>
    <tooltips.Tooltips/>
  </main>
}
