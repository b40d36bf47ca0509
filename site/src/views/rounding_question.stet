// Asks whether to round the table, when that would raise the error score.
import widgets/dialog
import ../rules/chords
import ../rules/retune
import ../state/bench
import ../state/recent
import ./wording

// A piece goes on adding chords while she decides, so the figures have to follow it. That rules out
// dialog.confirm, whose words are fixed.
pub view RoundingQuestion(on.close) {
  live rounded = retune.approach(bench.tuning, :equal)
  live change = wording.change(recent.score, chords.score(@rounded, recent.played))

  fn accept() {
    bench.choose(:equal)
    on.close()
  }

  <dialog.AlertDialog
    class="confirm"
    aria-labelledby="rounding-title"
    aria-describedby="rounding-scores"
    on.close={on.close()}
  >
    <h2 id="rounding-title">"Trade your chords for equal keys?"</h2>
    <p id="rounding-scores">"The error score for your chords would {@change}."</p>
    <div class="confirm-buttons">
      <button type="button" autofocus on.click={on.close()}>"Keep my tuning"</button>
      <button type="button" class="primary" on.click={accept()}>"Round it anyway"</button>
    </div>
  </dialog.AlertDialog>
}
