// Says where the wolf is, and figures the historical tunings.
import ../rules/intervals { fifth }
import ../rules/temperaments { Temperament }
import ../rules/wolf
import ../state/bench
import ../state/tuner
import ./wording

pub view WolfReport() {
  <p class="wolf-report">
    if bench.wolf_seat is some(seat) {
      error = bench.tuning.error(fifth(seat))
      <strong>"The wolf sits at {fifth(seat).name()}."</strong>
      " That fifth is {wording.width(error)}, or {wording.cents(error)}."
    } else {
      third = wolf.sourest_major_third(bench.tuning)
      <strong class="calm">"The wolf is asleep."</strong>
      " The excess is all still here, but it’s spread too thin to howl."
      " The sourest major third is {third.name()}, {wording.width(bench.tuning.error(third))}."
    }
  </p>
}

pub view TemperamentPanel() {
  <section class="panel">
    <h2>
      "Start from history"
      if not tuner.figures.is_empty() { <small class="hint">"Score (★ lowest)"</small> }
    </h2>
    <div class="choices">
      for choice in Temperament.all { <Choice choice={choice}/> }
    </div>
    <p class="hint story">
      if bench.temperament is some(known) {
        {temperaments.story(known)}
      } else if bench.turned_temperament is some(turned) {
        seats = turned.seats.with_noun("seat", "seats")
        "{turned.temperament.label}, turned {seats} {turned.direction.name}."
      } else {
        "This tuning is your own."
      }
    </p>
  </section>
}

view Choice(choice: Temperament) {
  live figure = tuner.figures.get(Int(choice))

  <button
    class="plain"
    aria-label={choice.label}
    aria-description={@figure.map(
      it => "Error score {it.score}{if it.is_lowest { ", the lowest" } else { "" }}"
    )}
    aria-pressed={bench.temperament == choice}
    on.click={bench.choose(choice)}
  >
    <span class="name">{choice.label}</span>
    <small>{choice.date}</small>
    if @figure is some(figure) {
      <b
        class="figure tinted"
        class.lowest={figure.is_lowest}
        style.--sourness={wording.sourness(figure.score)}
      >
        "{figure.score}"
      </b>
    }
  </button>
}
