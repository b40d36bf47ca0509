// The bars of her piece, each with its own score.
import ../rules/chords
import ../rules/own_piece { Bar }
import ../state/bench
import ../state/stand
import ./wording

pub view BarList() {
  <div class="bars" role="group" aria-label="Bars">
    for position, bar in stand.bars key position { <BarButton position={position} bar={bar}/> }
  </div>
}

view BarButton(position: Size, bar: Bar) {
  live score = chords.score(bench.tuning, [bar.chord])

  <button
    class="plain bar tinted"
    style.--sourness={wording.sourness(@score)}
    aria-label="Bar {position + 1}, {bar.name}"
    aria-description="Error score {@score}"
  >
    <span class="position">"{position + 1}"</span>
    <b>{bar.name}</b>
    <small>"{@score}"</small>
  </button>
}
