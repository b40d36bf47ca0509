// A button for each major and minor chord. Their colors and scores make a map of the sour keys.
import ../rules/chords { Chord, Quality }
import ../rules/notes { Note }
import ../state/bench
import ../state/player
import ./wording

pub view ChordPads() {
  <div class="nameboard">
    <div class="pads" role="group" aria-label="Chords">
      for quality in [Quality.major, :minor] {
        for root in 0..12 { <Pad root={root} quality={quality}/> }
      }
    </div>
    <div class="hold">
      <label>
        <input
          type="checkbox"
          role="switch"
          checked={player.is_hold_on}
          on.change={player.set_hold(checked)}
        />
        "Hold"
      </label>
      <p class="hint">"Keys stay down while you tune."</p>
    </div>
  </div>
}

view Pad(root: Note, quality: Quality) {
  live chord = Chord.on(root, quality)
  live score = chords.score(bench.tuning, [@chord])

  <button
    class="plain pad tinted"
    class.sounding={@chord.notes().sorted() == player.sounding.notes().sorted()}
    style.--sourness={wording.sourness(@score)}
    aria-label="{notes.name(root)} {quality.label}"
    aria-description="Error score {@score}"
    on.click={player.strike(@chord)}
  >
    <span>{@chord.name()}</span>
    <small>{@score}</small>
  </button>
}
