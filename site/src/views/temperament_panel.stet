// The historical tunings, each with the score that picking it would give.
import ../rules/retune
import ../rules/temperaments { Temperament }
import ../state/bench
import ../state/scoring
import ./wording

// These are in the order of `Temperament.all`. Finding them is slow, so it isn't done again when
// only the chords change.
live tunings = retune.approach_all(bench.resting_tuning)

live figures = if scoring.judged.is_empty() { [] } else { retune.compare(@tunings, scoring.judged) }

pub view TemperamentPanel() {
  <section class="panel">
    <h2>
      "Start from history"
      if not @figures.is_empty() { <small class="hint">"Score (★ lowest)"</small> }
    </h2>
    <div class="choices">
      for choice in Temperament.all { <Choice choice={choice}/> }
    </div>
    <p class="hint story">
      if bench.temperament is some(known) {
        {temperaments.story(known)}
      } else if bench.turned_temperament is some(turned) {
        seats = turned.seats.with_noun("seat", "seats")
        "{turned.temperament.label}, turned {seats} {turned.direction.name}."
      } else {
        "This tuning is your own."
      }
    </p>
  </section>
}

view Choice(choice: Temperament) {
  live figure = @figures.get(Int(choice))

  <button
    class="plain"
    aria-label={choice.label}
    aria-description={@figure.map(
      it => "Error score {it.score}{if it.is_lowest { ", the lowest" } else { "" }}"
    )}
    aria-pressed={bench.temperament == choice}
    on.click={bench.choose(choice)}
  >
    <span class="name">{choice.label}</span>
    <small>{choice.date}</small>
    if @figure is some(figure) {
      <b
        class="figure tinted"
        class.lowest={figure.is_lowest}
        style.--sourness={wording.sourness(figure.score)}
      >
        "{figure.score}"
      </b>
    }
  </button>
}
