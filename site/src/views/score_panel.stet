// The chords just played or her piece's bars, their score, and the page's two retunings.
import icons { Icon }
import ../rules/chords
import ../state/bench
import ../state/hearing
import ../state/recent
import ../state/scoring
import ../state/stand
import ../state/tuner
import ./bar_list { BarList }
import ./wording

pub view ScorePanel() {
  <section class="panel">
    if stand.is_in_use {
      <h2>
        "Your piece, in {stand.bars.size.with_noun("bar", "bars")}"
        if stand.transposition != 0 { ", moved by {wording.signed(stand.transposition)}" }
      </h2>
      <BarList/>
    } else {
      <h2>"What you’ve played"</h2>
      <div class="played" tabindex="-1">
        if recent.played.is_empty() {
          <p class="hint">
            "Your last {chords.memory} chords gather here. Try a green one above the keyboard, and then a red one."
          </p>
        } else {
          <PlayedChords/>
        }
      </div>
    }
    <div class="score tinted" style.--sourness={wording.sourness(scoring.score)}>
      <strong>
        if scoring.judged.is_empty() { "–" } else { "{scoring.score}" }
      </strong>
      <p class="hint">
        <b>"Error score. "</b>"The root mean square error of their fifths and thirds, in units."
      </p>
    </div>
    <div class="retunings">
      <button
        class="primary"
        disabled={scoring.judged.is_empty()}
        on.click={hearing.in_turn(:favor)}
      >
        "Favor my chords"
      </button>
      <button on.click={tuner.request_rounding()}>"Round the table"</button>
    </div>
  </section>
}

view PlayedChords() {
  for position, chord in recent.played key position {
    <button
      class="plain chord tinted"
      style.--sourness={wording.sourness(chords.score(bench.tuning, [chord]))}
      aria-label="Forget {chord.name()}"
      on.click={hearing.forget(position)}
    >
      <span class="name">{chord.name()}</span>
      <span class="forget"><Icon name={icons.x} class="cross"/></span>
    </button>
  }
  <button class="link hint" on.click={hearing.in_turn(:forget_all)}>"Forget all"</button>
}
