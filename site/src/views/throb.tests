import test_tabs { BrowserTab, css, open_blank_tab, open_tab, wait }
import ../helpers { SilentStrings, bow_of }
import ../rules/chords { Chord, Quality }
import ../rules/notes
import ../rules/temperaments { Temperament }
import ../sound/strings { Strings }

with test_tabs, Strings = SilentStrings {}

fn on_table(name: Str) -> Text { "[data-interval='{name}'] .throb" }

fn in_panel(name: Str) -> Text { ".beats li:has([aria-label='Lock {name}']) .throb" }

// How far each string bows, in frames that are 10 ms apart.
fn film(tab: BrowserTab, selectors: [Text], frames: Size) -> List<List<F64>> {
  tab.set_frame_rate(100)
  wait(20ms)
  var films = selectors.map(_ => List<F64>())
  for _ in 0..frames {
    wait(10ms)
    for at, selector in selectors { films[at].push(bow_of(tab, selector)) }
  }

  films
}

fn extremes(bows: [F64]) -> (F64, F64) {
  (bows.min() else panic("no frames"), bows.max() else panic("no frames"))
}

// Goes by the moments at which the string thins past the middle of its swing.
fn throbs_a_second(bows: [F64]) -> F64 {
  (least, most) = extremes(bows)
  middle = (least + most) / 2.0
  var crossings = List<F64>()
  for at in 1..bows.size {
    (before, after) = (bows[at - 1], bows[at])
    if before > middle >= after {
      crossings.push(F64(at) + (before - middle) / (before - after))
    }
  }

  if crossings.size < 2 { return 0.0 }
  100.0 * F64(crossings.size - 1) / (crossings[crossings.size - 1] - crossings[0])
}

fn is_still(bows: [F64]) -> Bool { bows.all(bow => bow == bows[0]) }

test "the sourest thirds throb at their beat rate, or else 25 times a second" {
  set_time_limit(120s)
  (chord, name, spelled, figure, rate) = each(
    ("G♯ major", "G♯–C", "G♯–B♯", "24.7/s", 24.7),
    ("B major", "E♭–F♯", "D♯–F♯", "50.0/s", 25.0),
  )

  tab = open_tab("/")
  for label in ["Hold", chord] { tab.click(label) }
  expect tab.texts(css(".beats li:has([aria-label='Lock {spelled}']) .rate")) == [figure]
  for bows in film(tab, [on_table(name), in_panel(spelled)], 60) {
    expect throbs_a_second(bows).is_near(rate, 0.1)
  }
}

test "the sourest thirds are still for someone who has asked for less motion" {
  set_time_limit(120s)
  tab = open_blank_tab()
  tab.set_reduced_motion(true)
  tab.visit("/")
  (chord, name, spelled) = each(("G♯ major", "G♯–C", "G♯–B♯"), ("B major", "E♭–F♯", "D♯–F♯"))
  for label in ["Hold", chord] { tab.click(label) }
  expect film(tab, [on_table(name), in_panel(spelled)], 8).all(bows => is_still(bows))
}

test "in every chord, only a pure interval's string sits still" {
  set_time_limit(5m)
  tab = open_tab("/")
  quality = each(Quality.major, Quality.minor)
  for root in 0..12 {
    tab.click("{notes.name(root)} {quality.label}")
    chord = Chord.on(root, quality)
    heard = chord.intervals()
    strings = heard.flat_map(it => [on_table(it.name()), in_panel(chord.interval_name(it))])
    films = film(tab, strings, 8)
    for at, bows in films {
      expect is_still(bows) == (Temperament.meantone.tuning().error(heard[at / 2]) == 0)
    }
  }
}

test "at any height, a string keeps to the figure beside it up to 25, and only shivers above 16" {
  set_time_limit(5m)

  // These beat 10.2, 15.3, 16.4, 24.7, 25.7, 50.0 and 100.0 times a second.
  (low, high, name) = each(
    ("C♯5", "E5", "C♯–E"),
    ("G♯5", "B5", "G♯–B"),
    ("A5", "C6", "A–C"),
    ("G♯3", "C4", "G♯–C"),
    ("G♯4", "E♭5", "G♯–E♭"),
    ("E♭4", "F♯4", "E♭–F♯"),
    ("E♭5", "F♯5", "E♭–F♯"),
  )

  tab = open_tab("/")
  for label in ["Hold", low, high] { tab.click(label) }
  rate = tab.texts(css(".beats .rate"))[0].replace("/s", "").to_float() else panic("no figure")
  expect (tab.count(css(".beats .blurred, .sounding .blurred")) == 2) == (rate > 16.0)
  for bows in film(tab, [on_table(name), in_panel(name)], 50) {
    expect throbs_a_second(bows).is_near(min(rate, 25.0), 0.15)
    (least, most) = extremes(bows)
    expect if rate > 16.0 { 0.6 < least / most < 0.85 } else { least / most < 0.1 }
  }
}
