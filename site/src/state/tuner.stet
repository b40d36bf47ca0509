// The two retunings that the page makes by itself. Neither worsens the score unless she agrees.
import widgets/toasts
import ../rules/chords
import ../rules/retune
import ./bench
import ./scoring

// Whether she's being asked to accept a worse score, for the sake of equal keys.
pub var is_asking = false

live rounded = retune.approach(bench.resting_tuning, :equal)
pub live score_if_rounded = chords.score(@rounded, scoring.judged)

// These are in the order of `Temperament.all`.
live historical = retune.approach_all(bench.resting_tuning)

pub live figures = if scoring.judged.is_empty() {
  []
} else {
  retune.compare(@historical, scoring.judged)
}

pub fn favor_chords() {
  before = copy scoring.score
  bench.favor(scoring.judged)
  toasts.show(
    if scoring.score < before {
      "The error score fell from {before} to {scoring.score}."
    } else {
      "The error score stays at {before}. The page can find nothing lower."
    }
  )
}

pub fn round_table() { @is_asking = not bench.round(scoring.judged) }

pub fn ask() { @is_asking = true }

pub fn round_anyway() {
  bench.choose(:equal)
  @is_asking = false
}

pub fn keep_tuning() { @is_asking = false }
