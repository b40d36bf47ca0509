// The picture of the table, with a seat for each note and a plate for each fifth.
import ../rules/geometry { Point, picture_size }
import ../rules/intervals { fifth }
import ../rules/notes { Note }
import ../rules/tuning { max_offset }
import ../rules/workbench { Guest }
import ../state/bench
import ../state/glide
import ../state/hand
import ../state/player
import ./cloth { Cloth, Padlock }
import ./wolf_face { WolfFace }
import ./wording

pub view Table() {
  <svg
    class="picture"
    viewBox="{-picture_size / 2.0} {-picture_size / 2.0} {picture_size} {picture_size}"
    role="group"
    aria-label="The table of fifths"
    on.pointermove={hand.follow(event)}
    on.pointerup={hand.let_go(event)}
    on.pointercancel={hand.cancel(event)}
  >
    <Tabletop/>
    <Wolf/>
    for note in 0..12 {
      <Seat note={note}/>
    }
    <Cloth/>
    for root in 0..12 {
      <Plate root={root}/>
    }
    if bench.wolf_seat is some(seat) { <WolfRing seat={seat}/> }
  </svg>
}

view Tabletop() {
  live outline = "M {glide.seating.outline().map(point => point.svg()).join(" L ")} Z"

  <defs>
    <radialGradient id="walnut">
      <stop offset="0.65" stop-color="#7a4a26"/>
      <stop offset="1" stop-color="#46280f"/>
    </radialGradient>
    <radialGradient id="baize">
      <stop offset="0" stop-color="#1d3229"/>
      <stop offset="1" stop-color="#0d1813"/>
    </radialGradient>
  </defs>
  <path class="underside" d={@outline} transform="translate(0 9)"/>
  <path class="tabletop" d={@outline} fill="url(#walnut)"/>
}

// How many units an arrow key moves a note. It's 0 for any other key.
fn arrow_distance(event: KeyEvent) -> Int {
  if event.alt or event.ctrl or event.meta { return 0 }
  step = if event.shift { 1 } else { 15 }
  match event.key {
    "ArrowRight" | "ArrowUp" => step
    "ArrowLeft" | "ArrowDown" => -step
    else => 0
  }
}

// Someone who can be moved by a drag or by the arrow keys. The empty handler keeps the pointer's
// moves coming, and they bubble up to the picture. Not every browser heeds `touch-action` inside a
// picture, so a finger's move is also kept from scrolling here.
view Movable(guest: Guest, at: Point, children: view(), ...g) {
  <g
    ...
    class="movable"
    role="slider"
    tabindex="0"
    transform="translate({at.svg()})"
    on.pointerdown={hand.grab(guest, at, event)}
    on.pointermove={}
    on.touchmove.prevent={}
    on.keydown={
      if arrow_distance(event) == 0 { return }
      event.prevent_default()
      hand.push(guest, arrow_distance(event))
    }
  >
    <circle class="reach" r="38"/>
    children()
  </g>
}

view Seat(note: Note) {
  live center = Point.at(glide.seating.angles[note], geometry.seat_radius)
  live peg = Point.at(glide.seating.angles[note], geometry.peg_radius)
  live is_held = bench.drag?.guest is some(:note(held)) and bench.tuning.party_of(held)[note]

  <path class="inlay" d="M {@center.svg()} L {@peg.svg()}"/>
  <Movable
    guest={:note(note)}
    at={@center}
    aria-label="Pitch of {notes.name(note)}"
    aria-valuemin={-max_offset}
    aria-valuemax={max_offset}
    aria-valuenow={bench.tuning.offsets[note]}
  >
    <g class="seat" class.held={@is_held} class.sounding={player.sounding.has(note)}>
      <circle r="28"/>
      <text>{notes.name(note)}</text>
    </g>
  </Movable>
}

// A plate holds its fifth's helping of the excess.
view Plate(root: Note) {
  live error = bench.tuning.error(fifth(root))
  live is_locked = bench.tuning.is_locked(fifth(root))

  <g
    class="plate tinted"
    role="button"
    tabindex="0"
    aria-label="Lock the plate {fifth(root).name()}"
    aria-pressed={@is_locked}
    data-tip="{fifth(root).name()} is {wording.width(@error)}. Click to lock or unlock it."
    transform="translate({glide.seating.plate(root).svg()})"
    style.--sourness={wording.sourness(@error)}
    on.click={bench.toggle_lock(fifth(root))}
    on.keydown.enter={if not event.repeat { bench.toggle_lock(fifth(root)) }}
    on.keydown.space.prevent={if not event.repeat { bench.toggle_lock(fifth(root)) }}
  >
    <circle r="27"/>
    <text>{wording.signed(@error)}</text>
    if @is_locked { <Padlock at={Point { x: 0.0, y: -27.0 }}/> }
  </g>
}

fn wolf_center(seat: Note) -> Point {
  is_held = bench.drag?.guest is some(:wolf(_))
  Point.at(
    if is_held { hand.angle } else { glide.seating.middle(seat) },
    glide.seating.wolf_radius(seat),
  )
}

view Wolf() {
  if bench.wolf_seat is some(seat) {
    is_howling = player.sounding.intervals().has(fifth(seat))
    <Movable
      guest={:wolf(seat)}
      at={wolf_center(seat)}
      aria-label="The wolf"
      aria-valuemin="0"
      aria-valuemax="11"
      aria-valuenow={seat}
      aria-valuetext={fifth(seat).name()}
    >
      <g transform="scale({glide.seating.wolf_scale(seat)})">
        <g class="portrait">
          <WolfFace mood={if is_howling { :howling } else { :watching }}/>
        </g>
      </g>
    </Movable>
  } else {
    <g transform="translate(-295 300)"><WolfFace mood={:asleep}/></g>
  }
}

// The wolf's focus ring is drawn last, so that no seat or plate can hide part of it. Any larger,
// and it would reach past the edge of a phone.
view WolfRing(seat: Note) {
  live radius = 53.5 * glide.seating.wolf_scale(seat)

  <g class="wolf-ring" transform="translate({wolf_center(seat).svg()})">
    <circle class="casing" r={@radius}/>
    <circle r={@radius}/>
  </g>
}
