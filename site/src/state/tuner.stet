// The two retunings that the page makes by itself. Neither worsens the score unless she agrees.
import widgets/toasts
import ../rules/chords
import ../rules/retune
import ./bench
import ./hearing
import ./scoring

// Whether she's being asked to accept a worse score, for the sake of equal keys.
pub var is_asking = false

live rounded = retune.approach(bench.resting_tuning, :equal)
pub live score_if_rounded = chords.score(@rounded, scoring.judged)

pub fn favor_chords() {
  before = copy scoring.score
  bench.favor(scoring.judged)
  toasts.show(
    if scoring.score < before {
      "The error score fell from {before} to {scoring.score}."
    } else {
      "The error score stays at {before}. The page can find nothing lower."
    }
  )
}

// Rounding checks two scores, and asks if either would rise. The first is the one that she sees as
// she presses the button. Then it waits its turn behind any chord that's still settling.
pub fn request_rounding() {
  if @score_if_rounded > scoring.score { @is_asking = true } else { hearing.in_turn(:round) }
}

// The second is the settled score, once that turn has come.
pub fn round_unless_worse() { @is_asking = not bench.round(scoring.judged) }

pub fn round_anyway() {
  bench.choose(:equal)
  @is_asking = false
}

pub fn keep_tuning() { @is_asking = false }
