// A string that swells and thins once for each beat that's heard.
import math { tau }
import ./wording

// Faster beats are heard as a rough buzz, and a screen would show them at a false rate.
pub const fastest_throb = 16.0

// A string is at its widest halfway through a beat.
const widest = 0.5

// It lies along the x axis, with its middle at 0, 0.
pub view Throb(length: F64, error: Int, beat_rate: F64) {
  // The beats are counted up frame by frame, so the string doesn't jump when their rate changes.
  var beats = widest

  live is_blurred = beat_rate > fastest_throb
  live swell = if @is_blurred { 1.0 } else { (1.0 - (tau * @beats).cos()) / 2.0 }
  live bow = if error == 0 {
    0.0
  } else {
    (@swell * (4.0 + 24.0 * wording.sourness(error))).round_to(1)
  }

  live half = (length / 2.0).round_to(1)

  task count_beats {
    run while error != 0 and not @is_blurred

    var last_frame = await Window.next_frame()
    loop {
      now = await Window.next_frame()
      is_still = Window.matches_media("(prefers-reduced-motion: reduce)")
      @beats = if is_still { widest } else { @beats + beat_rate * (now - last_frame) / 1000.0 }
      last_frame = now
    }
  }

  <path
    class="throb tinted"
    class.blurred={@is_blurred}
    style.--sourness={wording.sourness(error)}
    d="M {-@half} 0 Q 0 {@bow} {@half} 0 Q 0 {-@bow} {-@half} 0 H {@half}"
  />
}
