import test_tabs { css, open_blank_tab, open_tab }
import ../helpers { SilentStrings }
import ../rules/chords { Chord, Quality }
import ../rules/notes
import ../rules/temperaments { Temperament }
import ../sound/strings { Strings }
import ./films { film, in_panel, on_table }

with test_tabs, Strings = SilentStrings {}

test "the sourest thirds throb at their beat rate, or else 25 times a second" {
  set_time_limit(120s)
  (chord, name, spelled, figure, rate) = each(
    ("G♯ major", "G♯–C", "G♯–B♯", "24.7/s", 24.7),
    ("B major", "E♭–F♯", "D♯–F♯", "50.0/s", 25.0),
  )

  tab = open_tab("/")
  for label in ["Hold", chord] { tab.click(label) }
  expect tab.texts(css(".beats li:has([aria-label='Lock {spelled}']) .rate")) == [figure]
  for filmed in film(tab, [on_table(name), in_panel(spelled)], 600ms, frame_rate: 100) {
    expect filmed.throbs_a_second().is_near(rate, 0.1)
  }
}

test "the sourest thirds are still for someone who has asked for less motion" {
  set_time_limit(120s)
  tab = open_blank_tab()
  tab.set_reduced_motion(true)
  tab.visit("/")
  (chord, name, spelled) = each(("G♯ major", "G♯–C", "G♯–B♯"), ("B major", "E♭–F♯", "D♯–F♯"))
  for label in ["Hold", chord] { tab.click(label) }
  expect film(tab, [on_table(name), in_panel(spelled)], 80ms, frame_rate: 100)
    .all(filmed => filmed.is_still())
}

test "in every chord, only a pure interval's string sits still" {
  set_time_limit(5m)
  tab = open_tab("/")
  quality = each(Quality.major, Quality.minor)
  for root in 0..12 {
    tab.click("{notes.name(root)} {quality.label}")
    chord = Chord.on(root, quality)
    heard = chord.intervals()
    strings = heard.flat_map(it => [on_table(it.name()), in_panel(chord.interval_name(it))])
    films = film(tab, strings, 80ms, frame_rate: 100)
    for at, filmed in films {
      expect filmed.is_still() == (Temperament.meantone.tuning().error(heard[at / 2]) == 0)
    }
  }
}

test "at any height, a string keeps to the figure beside it up to 25, and only shivers above 16" {
  set_time_limit(5m)

  // These beat 10.2, 15.3, 16.4, 24.7, 25.7, 50.0 and 100.0 times a second.
  (low, high, name) = each(
    ("C♯5", "E5", "C♯–E"),
    ("G♯5", "B5", "G♯–B"),
    ("A5", "C6", "A–C"),
    ("G♯3", "C4", "G♯–C"),
    ("G♯4", "E♭5", "G♯–E♭"),
    ("E♭4", "F♯4", "E♭–F♯"),
    ("E♭5", "F♯5", "E♭–F♯"),
  )

  tab = open_tab("/")
  for label in ["Hold", low, high] { tab.click(label) }
  rate = tab.texts(css(".beats .rate"))[0].replace("/s", "").to_float() else panic("no figure")
  expect (tab.count(css(".beats .blurred, .sounding .blurred")) == 2) == (rate > 16.0)
  for filmed in film(tab, [on_table(name), in_panel(name)], 500ms, frame_rate: 100) {
    expect filmed.throbs_a_second().is_near(min(rate, 25.0), 0.15)
    (least, most) = filmed.extremes()
    expect if rate > 16.0 { 0.6 < least / most < 0.85 } else { least / most < 0.1 }
  }
}
