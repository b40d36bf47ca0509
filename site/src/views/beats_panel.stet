// The intervals of the last chord that sounded, and how fast each one beats.
import ../rules/acoustics { Pair }
import ../state/bench
import ../state/hearing
import ./interval_buttons { IntervalButtons }
import ./throb { Throb }
import ./wording

pub view BeatsPanel() {
  live pairs = acoustics.pairs_among(hearing.last_heard.keys)

  <section class="panel">
    <h2>"Listen for the beats"</h2>
    if @pairs.is_empty() {
      <p class="hint">
        "A pure interval sits still. A sour one wavers, and its string on the table throbs at the rate that you hear."
      </p>
    } else {
      <ul class="beats">
        for pair in @pairs key pair.interval { <Beat pair={pair}/> }
      </ul>
    }
  </section>
}

view Beat(pair: Pair) {
  live error = bench.tuning.error(pair.interval)
  live beat_rate = pair.beat_rate(bench.tuning)

  <li>
    <div>
      <b>{pair.name(hearing.last_heard)}</b>
      <small>{wording.width(pair.error(bench.tuning))}</small>
    </div>
    <svg viewBox="-40 -16 80 32" aria-hidden="true">
      <Throb length={72.0} error={@error} beat_rate={@beat_rate}/>
    </svg>
    <span class="rate">"{@beat_rate.to_fixed(1)}/s"</span>
    <IntervalButtons
      interval={pair.interval}
      name={hearing.last_heard.interval_name(pair.interval)}
    />
  </li>
}
