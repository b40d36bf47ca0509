// Films the strings, and measures how they throb.
import test_tabs { BrowserTab, css, wait }

pub fn on_table(name: Str) -> Text { "[data-interval='{name}'] .throb" }

pub fn in_panel(name: Str) -> Text { ".beats li:has([aria-label='Lock {name}']) .throb" }

// How far one string bows in each frame.
pub data Film { bows: List<F64>, frame_rate: Int }

// A string's path begins "M x 0 Q 0 bow".
fn bow_of(tab: BrowserTab, string: Str) -> F64 {
  path = tab.attribute(css(string), "d") else panic("there's no path")
  path.split(' ').list()[5].to_float() else panic("the path has another form")
}

// The usual rate is about a screen's. It takes twice that to measure the fastest throbs.
pub fn film(tab: BrowserTab, strings: [Text], time: Duration, frame_rate: Int = 50) -> List<Film> {
  tab.set_frame_rate(frame_rate)
  wait(20ms)
  var films = strings.map(_ => Film { bows: [], frame_rate })
  for _ in 0..time.ms() * frame_rate / 1000 {
    wait(1s / frame_rate)
    for at, string in strings { films[at].bows.push(bow_of(tab, string)) }
  }

  films
}

pub fn Film.extremes(self) -> (F64, F64) {
  (@bows.min() else panic("no frames"), @bows.max() else panic("no frames"))
}

pub fn Film.is_still(self) -> Bool { @bows.all(bow => bow == @bows[0]) }

// Goes by the moments at which the string thins past the middle of its swing.
pub fn Film.throbs_a_second(self) -> F64 {
  (least, most) = @extremes()
  middle = (least + most) / 2.0
  var crossings = List<F64>()
  for at in 1..@bows.size {
    (before, after) = (@bows[at - 1], @bows[at])
    if before > middle >= after {
      crossings.push(F64(at) + (before - middle) / (before - after))
    }
  }

  if crossings.size < 2 { return 0.0 }
  F64(@frame_rate * (crossings.size - 1)) / (crossings[crossings.size - 1] - crossings[0])
}
