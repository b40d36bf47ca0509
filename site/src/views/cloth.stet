// The middle of the table, where each interval is a string between two pegs.
import icons { Icon }
import ../rules/acoustics
import ../rules/geometry { Point }
import ../rules/intervals { Interval }
import ../rules/notes { Note }
import ../state/bench
import ../state/glide
import ../state/player
import ./throb { Throb }
import ./wording

live sounding_pairs = acoustics.pairs_among(player.sounding.keys)

fn peg(note: Note) -> Point { Point.at(glide.seating.angles[note], geometry.peg_radius) }

// All 36 strings would be a tangle, so a third is drawn only if there's something to say about it.
fn is_strung(interval: Interval) -> Bool {
  interval.kind == :fifth
    or bench.tuning.error(interval) == 0
    or bench.tuning.is_locked(interval)
    or @sounding_pairs.any(pair => pair.interval == interval)
}

pub view Cloth() {
  <circle class="cloth" r={geometry.peg_radius} fill="url(#baize)"/>
  <text class="total" y="-8">{wording.signed(bench.tuning.adjustments().sum())}</text>
  <text class="caption" y="25">"on all twelve plates,"</text>
  <text class="caption" y="44">"always"</text>
  for interval in intervals.all key interval {
    if is_strung(interval) { <Wire interval={interval}/> }
  }
  for note in 0..12 {
    <circle class="peg" cx={peg(note).x} cy={peg(note).y} r="5"/>
  }
}

view Wire(interval: Interval) {
  live heard = @sounding_pairs.first_where(pair => pair.interval == interval)
  live beat_rate = (@heard else acoustics.tenor_pair(interval)).beat_rate(bench.tuning)
  live line = geometry.Line { from: peg(interval.root), to: peg(interval.top()) }

  <g
    class="wire {interval.kind.name}"
    class.sounding={@heard is not none}
    data-interval={interval.name()}
    transform="translate({@line.middle().svg()}) rotate({@line.slope_degrees().to_fixed(1)})"
  >
    <Throb length={@line.length()} error={bench.tuning.error(interval)} beat_rate={@beat_rate}/>
  </g>
  if interval.kind != :fifth and bench.tuning.is_locked(interval) { <Padlock at={@line.middle()}/> }
}

pub view Padlock(at: Point) {
  <g class="padlock" transform="translate({at.svg()})">
    <circle r="13"/>
    <g transform="scale(0.7) translate(-12 -12)"><Icon name={icons.lock}/></g>
  </g>
}
