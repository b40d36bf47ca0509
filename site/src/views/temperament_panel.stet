// Says where the wolf is, and offers the historical tunings.
import ../rules/intervals { fifth }
import ../rules/temperaments { Temperament }
import ../rules/wolf
import ../state/bench
import ./wording

pub view WolfReport() {
  <p class="wolf-report">
    if bench.wolf_seat is some(seat) {
      error = bench.tuning.error(fifth(seat))
      <strong>"The wolf sits at {fifth(seat).name()}."</strong>
      " That fifth is {wording.width(error)}, or {wording.cents(error)}."
    } else {
      third = wolf.sourest_major_third(bench.tuning)
      <strong class="calm">"The wolf is asleep."</strong>
      " The excess is all still here, but it’s spread too thin to howl."
      " The sourest major third is {third.name()}, {wording.width(bench.tuning.error(third))}."
    }
  </p>
}

pub view TemperamentPanel() {
  <section class="panel">
    <h2>"Start from history"</h2>
    <div class="choices">
      for choice in Temperament.all {
        <button
          class="plain"
          aria-label={choice.label}
          aria-pressed={bench.temperament == choice}
          on.click={bench.choose(choice)}
        >
          {choice.label}
          <small>{choice.date}</small>
        </button>
      }
    </div>
    <p class="hint story">
      if bench.temperament is some(known) {
        {temperaments.story(known)}
      } else {
        "This tuning is your own."
      }
    </p>
  </section>
}
