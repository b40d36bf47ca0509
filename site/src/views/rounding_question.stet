// Asks whether to round the table, when that would raise the error score.
import widgets/dialog
import ../state/scoring
import ../state/tuner
import ./wording

// A piece goes on adding chords while she decides, so the figures have to follow it. That rules out
// dialog.confirm, whose words are fixed.
pub view RoundingQuestion() {
  live change = wording.change(scoring.score, tuner.score_if_rounded)

  <dialog.AlertDialog
    class="confirm"
    aria-labelledby="rounding-title"
    aria-describedby="rounding-scores"
    on.close={tuner.keep_tuning()}
  >
    <h2 id="rounding-title">"Trade your chords for equal keys?"</h2>
    <p id="rounding-scores">"The error score for your chords would {@change}."</p>
    <div class="confirm-buttons">
      <button type="button" autofocus on.click={tuner.keep_tuning()}>"Keep my tuning"</button>
      <RoundAnyway/>
    </div>
  </dialog.AlertDialog>
}

// This is a view of its own so that the page's claims can name it.
view RoundAnyway() {
  <button type="button" class="primary" on.click={tuner.round_anyway()}>"Round it anyway"</button>
}
