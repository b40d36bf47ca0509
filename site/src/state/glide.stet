// Where the notes are drawn. After a retuning, they glide to their new places.
import ../rules/geometry { Seating }
import ./bench

const glide_ms = 450.0

live destination = Seating.for_offsets(bench.tuning.offsets)

pub var seating = Seating.for_offsets(bench.tuning.offsets)

task glide {
  restart on @destination

  is_in_hand = bench.drag?.guest is some(:note(_))
  if not is_in_hand and not Window.matches_media("(prefers-reduced-motion: reduce)") {
    origin = copy @seating
    began = await Window.next_frame()
    loop {
      part = (await Window.next_frame() - began) / glide_ms
      if part >= 1.0 { break }
      @seating = origin.toward(@destination, 1.0 - (1.0 - part).powi(3))
    }
  }

  @seating = @destination
}
