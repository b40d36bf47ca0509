// The picture of the table, with a seat for each note and a plate for each fifth.
import ../rules/intervals { excess, fifth }
import ../rules/notes { Note }
import ../state/bench
import ./geometry { Point, Seating, picture_size }
import ./wolf_face { WolfFace }
import ./wording

live seating = Seating.for_offsets(bench.tuning.offsets)

pub view Table() {
  <svg
    class="picture"
    viewBox="{-picture_size / 2.0} {-picture_size / 2.0} {picture_size} {picture_size}"
    role="group"
    aria-label="The table of fifths"
  >
    <Tabletop/>
    for note in 0..12 {
      <Seat note={note}/>
      <Plate root={note}/>
    }
    <Wolf/>
  </svg>
}

view Tabletop() {
  live outline = "M {@seating.outline().map(point => point.svg()).join(" L ")} Z"

  <defs>
    <radialGradient id="walnut">
      <stop offset="0.65" stop-color="#7a4a26"/>
      <stop offset="1" stop-color="#46280f"/>
    </radialGradient>
    <radialGradient id="baize">
      <stop offset="0" stop-color="#1d3229"/>
      <stop offset="1" stop-color="#0d1813"/>
    </radialGradient>
  </defs>
  <path class="underside" d={@outline} transform="translate(0 9)"/>
  <path class="tabletop" d={@outline} fill="url(#walnut)"/>
  <circle class="cloth" r={geometry.peg_radius} fill="url(#baize)"/>
  <text class="total" y="-4">{wording.signed(bench.tuning.adjustments().sum())}</text>
  <text class="caption" y="30">"the twelve plates’ total"</text>
}

view Seat(note: Note) {
  live center = Point.at(@seating.angles[note], geometry.seat_radius)
  live peg = Point.at(@seating.angles[note], geometry.peg_radius)

  <path class="inlay" d="M {@center.svg()} L {@peg.svg()}"/>
  <circle class="peg" cx={@peg.x} cy={@peg.y} r="5"/>
  <g class="seat" transform="translate({@center.svg()})">
    <circle r="28"/>
    <text>{notes.name(note)}</text>
  </g>
}

// A plate holds its fifth's helping of the excess.
view Plate(root: Note) {
  live error = bench.tuning.error(fifth(root))
  live center = Point.at(@seating.middle(root), (geometry.peg_radius + @seating.edge(root)) / 2.0)

  <g
    class="plate tinted"
    transform="translate({@center.svg()})"
    style.--sourness={wording.sourness(@error)}
  >
    <circle r="27"/>
    <text>{wording.signed(@error)}</text>
  </g>
}

view Wolf() {
  if bench.wolf_seat is some(seat) {
    <g
      class="wolf"
      transform="translate({Point.at(@seating.middle(seat), geometry.wolf_radius).svg()})"
    >
      <WolfFace mood={:watching}/>
    </g>
  } else {
    <g transform="translate(-295 300)"><WolfFace mood={:asleep}/></g>
  }
}
