import icons { Icon }
import ../rules/intervals { Interval }
import ../state/bench

pub view IntervalButtons(interval: Interval) {
  <span class="interval-buttons">
    <button
      class="ghost icon small"
      aria-label="Make {interval.name()} pure"
      data-tip="Make it pure"
      disabled={bench.tuning.is_locked(interval) or bench.tuning.error(interval) == 0}
      on.click={bench.make_pure(interval)}
    >
      <Icon name={icons.sparkles}/>
    </button>
    <LockButton interval={interval}/>
  </span>
}

view LockButton(interval: Interval) {
  live is_locked = bench.tuning.is_locked(interval)

  <button
    class="ghost icon small"
    aria-label="Lock {interval.name()}"
    aria-pressed={@is_locked}
    data-tip={if @is_locked { "Unlock it" } else { "Lock it" }}
    on.click={bench.toggle_lock(interval)}
  >
    <Icon name={if @is_locked { icons.lock } else { icons.lock_open }}/>
  </button>
}
