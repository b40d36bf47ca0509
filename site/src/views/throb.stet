// A string that swells and thins once for each beat that's heard.
import math { tau }
import ./wording

// Faster beats are heard as a rough buzz. A full swing would flash, so the string only shivers.
const buzzing_rate = 16.0
const shiver_depth = 0.3

// A screen would show faster beats at a false rate, or not at all.
const fastest_throb = 25.0

// A string is at its widest halfway through a beat.
const widest = 0.5

// It lies along the x axis, with its middle at 0, 0.
pub view Throb(length: F64, error: Int, beat_rate: F64) {
  // The beats are counted up frame by frame, so the string doesn't jump when their rate changes.
  var beats = widest

  live is_blurred = beat_rate > buzzing_rate
  live depth = if @is_blurred { shiver_depth } else { 1.0 }
  live swell = 1.0 - @depth * (1.0 + (tau * @beats).cos()) / 2.0
  live bow = if error == 0 {
    0.0
  } else {
    (@swell * (4.0 + 24.0 * wording.sourness(error))).round_to(1)
  }

  live half = (length / 2.0).round_to(1)

  task count_beats {
    run while error != 0

    var last_frame = await Window.next_frame()
    loop {
      now = await Window.next_frame()
      is_still = Window.matches_media("(prefers-reduced-motion: reduce)")
      rate = min(beat_rate, fastest_throb)
      @beats = if is_still { widest } else { @beats + rate * (now - last_frame) / 1000.0 }
      last_frame = now
    }
  }

  <path
    class="throb tinted"
    class.blurred={@is_blurred}
    style.--sourness={wording.sourness(error)}
    d="M {-@half} 0 Q 0 {@bow} {@half} 0 Q 0 {-@bow} {-@half} 0 H {@half}"
  />
}
