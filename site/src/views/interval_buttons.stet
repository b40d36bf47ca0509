import icons { Icon }
import ../rules/intervals { Interval }
import ../state/bench

pub view IntervalButtons(interval: Interval, name: Str) {
  <span class="interval-buttons">
    <button
      class="ghost icon small"
      aria-label="Make {name} pure"
      data-tip="Make it pure"
      disabled={bench.tuning.is_locked(interval) or bench.tuning.error(interval) == 0}
      on.click={bench.make_pure(interval, name)}
    >
      <Icon name={icons.sparkles}/>
    </button>
    <LockButton interval={interval} name={name}/>
  </span>
}

view LockButton(interval: Interval, name: Str) {
  live is_locked = bench.tuning.is_locked(interval)

  <button
    class="ghost icon small"
    aria-label="Lock {name}"
    aria-pressed={@is_locked}
    data-tip={if @is_locked { "Unlock it" } else { "Lock it" }}
    on.click={bench.toggle_lock(interval)}
  >
    <Icon name={if @is_locked { icons.lock } else { icons.lock_open }}/>
  </button>
}
