import test_tabs { BrowserTab, css, open_blank_tab, open_tab, wait }
import ../helpers { SilentStrings, bow_of }
import ../sound/strings { Strings }

with test_tabs, Strings = SilentStrings {}

fn on_table(name: Str) -> Text { "[data-interval='{name}'] .throb" }

fn in_panel(name: Str) -> Text { ".beats li:has([aria-label='Lock {name}']) .throb" }

// How far each string bows, in frames that are 10 ms apart.
fn film(tab: BrowserTab, selectors: [Text], frames: Size) -> List<List<F64>> {
  tab.set_frame_rate(100)
  wait(20ms)
  var films = selectors.map(_ => List<F64>())
  for _ in 0..frames {
    wait(10ms)
    for at, selector in selectors { films[at].push(bow_of(tab, selector)) }
  }

  films
}

fn extremes(bows: [F64]) -> (F64, F64) {
  (bows.min() else panic("no frames"), bows.max() else panic("no frames"))
}

// Goes by the moments at which the string thins past the middle of its swing.
fn throbs_a_second(bows: [F64]) -> F64 {
  (least, most) = extremes(bows)
  middle = (least + most) / 2.0
  var crossings = List<F64>()
  for at in 1..bows.size {
    (before, after) = (bows[at - 1], bows[at])
    if before > middle >= after {
      crossings.push(F64(at) + (before - middle) / (before - after))
    }
  }

  if crossings.size < 2 { return 0.0 }
  100.0 * F64(crossings.size - 1) / (crossings[crossings.size - 1] - crossings[0])
}

fn is_still(bows: [F64]) -> Bool { bows.all(bow => bow == bows[0]) }

test "the sourest thirds throb at their beat rate, or else 25 times a second" {
  set_time_limit(120s)
  (chord, name, figure, rate) =
    each(("G♯ major", "G♯–C", "24.7/s", 24.7), ("B major", "E♭–F♯", "50.0/s", 25.0))

  tab = open_tab("/")
  for label in ["Hold", chord] { tab.click(label) }
  expect tab.texts(css(".beats li:has([aria-label='Lock {name}']) .rate")) == [figure]
  for bows in film(tab, [on_table(name), in_panel(name)], 60) {
    expect throbs_a_second(bows).is_near(rate, 0.1)
  }
}

test "the sourest thirds are still for someone who has asked for less motion" {
  set_time_limit(120s)
  tab = open_blank_tab()
  tab.set_reduced_motion(true)
  tab.visit("/")
  (chord, name) = each(("G♯ major", "G♯–C"), ("B major", "E♭–F♯"))
  for label in ["Hold", chord] { tab.click(label) }
  expect film(tab, [on_table(name), in_panel(name)], 8).all(bows => is_still(bows))
}
