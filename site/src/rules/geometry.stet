// Where things are in the picture of the table. Its center is at 0, 0, and angles are in degrees,
// clockwise from the top.
import ./intervals { Offsets }
import ./notes { Note }

pub const picture_size = 730.0
pub const peg_radius = 168.0
pub const table_radius = 254.0
pub const seat_radius = 284.0

// A note goes clockwise as it's sharpened, so the gap between two notes shows their fifth's width.
pub const units_per_degree = 60.0

const degrees_per_seat = 30.0

pub data Point { x: F64, y: F64 }

pub fn Point.at(angle: F64, radius: F64) -> Point {
  Point { x: radius * angle.to_radians().sin(), y: -radius * angle.to_radians().cos() }
}

pub fn Point.angle(self) -> F64 { @x.atan2(-@y).to_degrees() }

// This goes the short way round, and is negative if that's anticlockwise.
pub fn angle_between(from: F64, to: F64) -> F64 { (to - from + 180.0).floor_mod(360.0) - 180.0 }

pub fn Point.svg(self) -> Text { "{@x.to_fixed(1)} {@y.to_fixed(1)}" }

pub data Line { from: Point, to: Point }

pub fn Line.middle(self) -> Point {
  Point { x: (@from.x + @to.x) / 2.0, y: (@from.y + @to.y) / 2.0 }
}

pub fn Line.length(self) -> F64 { (@to.x - @from.x).hypot(@to.y - @from.y) }

// This is measured from the x axis, as SVG's rotations are.
pub fn Line.slope_degrees(self) -> F64 { (@to.y - @from.y).atan2(@to.x - @from.x).to_degrees() }

// The angle of each note.
pub data Seating { angles: List<F64> }

pub fn Seating.for_offsets(offsets: Offsets) -> Seating {
  Seating {
    angles: List.filled_by(
      12,
      note => F64(note) * degrees_per_seat + F64(offsets[note]) / units_per_degree,
    ),
  }
}

pub fn Seating.toward(self, other: Seating, part: F64) -> Seating {
  Seating {
    angles: List.filled_by(12, note => @angles[note] + (other.angles[note] - @angles[note]) * part),
  }
}

// The lower note of the fifth whose gap this angle is in.
pub fn Seating.fifth_at(self, angle: F64) -> Note {
  roots = List.filled_by(12, root => Note(root))
  roots.min_by(root => (angle - @angles[root]).floor_mod(360.0))
    else panic("there are twelve notes")
}

fn Seating.gap_after(self, note: Note) -> F64 {
  (@angles[(note + 1) % 12] - @angles[note]).floor_mod(360.0)
}

// The angle halfway between a note and the fifth above it.
pub fn Seating.middle(self, root: Note) -> F64 { @angles[root] + @gap_after(root) / 2.0 }

// The table bulges at a wide fifth and is dented at a narrow one, so it's round only if all are
// equal.
pub fn Seating.edge(self, root: Note) -> F64 {
  table_radius + 17.0 * ((@gap_after(root) - degrees_per_seat) / 4.0).tanh()
}

// Even in a dent, a plate keeps clear of its fifth's string.
pub fn Seating.plate(self, root: Note) -> Point {
  Point.at(@middle(root), max(@edge(root) - 42.0, 209.0))
}

// Where a fifth is narrow, the wolf has to shrink and sit back to fit between its notes.
pub fn Seating.wolf_scale(self, seat: Note) -> F64 { (@gap_after(seat) / 32.0).clamp(0.62, 1.0) }

pub fn Seating.wolf_radius(self, seat: Note) -> F64 { 370.0 - 56.0 * @wolf_scale(seat) }

pub fn Seating.outline(self) -> List<Point> {
  steps = 12
  var points = List<Point>()
  for root in 0..12 {
    next = (root + 1) % 12
    sweep = (@gap_after(root) + @gap_after(next)) / 2.0
    for step in 0..steps {
      part = F64(step) / F64(steps)
      eased = part * part * (3.0 - 2.0 * part)
      points.push(
        Point.at(@middle(root) + sweep * part, @edge(root) + (@edge(next) - @edge(root)) * eased)
      )
    }
  }

  points
}

fn is_round(offsets: Offsets) -> Bool {
  Seating.for_offsets(offsets).outline().all(it => it.x.hypot(it.y).is_near(table_radius, 0.01))
}

expect is_round([0; 12]) and is_round([500; 12])
expect not is_round([0, 1, 0, 0, 0, 0, 0, 0, 0, 0, 0, 0])
