// Says where the wolf sits, or which major third is sourest while it sleeps.
import ../rules/intervals { fifth }
import ../rules/wolf
import ../state/bench
import ./wording

pub view WolfReport() {
  <p class="wolf-report">
    if bench.wolf_seat is some(seat) {
      error = bench.tuning.error(fifth(seat))
      <strong>"The wolf sits at {fifth(seat).name()}."</strong>
      " That fifth is {wording.width(error)}, or {wording.cents(error)}."
    } else {
      third = wolf.sourest_major_third(bench.tuning)
      <strong class="calm">"The wolf is asleep."</strong>
      " The excess is all still here, but it’s spread too thin to howl."
      " The sourest major third is {third.name()}, {wording.width(bench.tuning.error(third))}."
    }
  </p>
}
