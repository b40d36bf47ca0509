// All the fifths and thirds, in figures.
import fields
import icons { Icon }
import extra/data_table
import widgets/tabs
import ../rules/acoustics
import ../rules/chords { Chord }
import ../rules/intervals { Interval, Kind }
import ../state/bench
import ../state/player
import ./interval_buttons { IntervalButtons }
import ./wording

pub data Entry { interval: Interval, name: Text, units: Int, beat_rate: F64 }
pub Entry is fields.Fields

var kind = Kind.fifth

fn entry_for(interval: Interval) -> Entry {
  beat_rate = acoustics.tenor_pair(interval).beat_rate(bench.tuning)
  Entry { interval, name: interval.name(), units: bench.tuning.error(interval), beat_rate }
}

fn hear(interval: Interval) {
  pair = acoustics.tenor_pair(interval)
  player.strike(Chord { keys: [pair.low, pair.high] })
}

pub view Ledger() {
  live columns = [
    data_table.column("name", "Interval", sortable: false),
    data_table.column("units", "Units"),
    data_table.column("cents", "Cents", numeric: true, has_data: false),
    data_table.column("beat_rate", "Beats/s"),
    data_table.column("buttons", "Tune", has_data: false),
  ]
  live entries = intervals.of_kind(@kind).map(interval => entry_for(interval))
  live table = data_table.table(@entries, entry => entry.name, @columns)

  <section class="panel ledger">
    <h2>"The tuner’s ledger"</h2>
    <tabs.Tabs
      id="kinds"
      aria-label="Kinds of interval"
      items={Kind.all}
      selected={@kind}
      on.select={@kind = value}
    >
      view label(choice) { "The {choice.label}s" }
    </tabs.Tabs>
    <tabs.Panel id="kinds">
      <data_table.Table table={@table} label="The twelve {@kind.label}s" cards={false} cell={Cell}/>
    </tabs.Panel>
    <p class="hint">
      "Plus is wider than pure. Beats are counted with the lower note in the octave below middle C."
    </p>
  </section>
}

view Cell(entry: Entry, field: Text) {
  match field {
    "name" => <button
      class="ghost small"
      aria-label="Play {entry.name}"
      on.click={hear(entry.interval)}
    >
      <Icon name={icons.volume_2} class="wide-only"/>
      {entry.name}
    </button>
    "units" => <b class="tinted" style.--sourness={wording.sourness(entry.units)}>
      {wording.signed(entry.units)}
    </b>
    "cents" => "{wording.sign(entry.units)}{intervals.to_cents(entry.units.abs()).to_fixed(1)}"
    "beat_rate" => "{entry.beat_rate.to_fixed(1)}"
    else => <IntervalButtons interval={entry.interval} name={entry.name}/>
  }
}
