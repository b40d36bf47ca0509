import test_tabs { BrowserTab, css, open_tab, wait }
import ./rules/notes
import ./sound/strings { Pitch, Strings }

// The numbers on the plates, from C–G round to F–C.
pub fn plates(tab: BrowserTab) -> Text { tab.texts(css(".plate text")).join(" ") }

pub fn wolf_report(tab: BrowserTab) -> Text { tab.texts(css(".wolf-report strong")).join("") }

pub fn picked(tab: BrowserTab) -> List<Text> {
  tab.texts(css(".choices [aria-pressed=true] .name"))
}

pub fn story(tab: BrowserTab) -> Text { tab.texts(css(".story")).join("") }

pub const meantone = "−165 −165 −165 −165 −165 −165 −165 −165 +1095 −165 −165 −165"
pub const equal = "−60 −60 −60 −60 −60 −60 −60 −60 −60 −60 −60 −60"

pub const picture = css(".picture")

// A place on the ring of seats, in degrees clockwise from the top.
pub fn ring(degrees: F64) -> (F64, F64) {
  (284.0 * degrees.to_radians().sin(), -284.0 * degrees.to_radians().cos())
}

pub fn point_at_ring(tab: BrowserTab, degrees: F64) {
  tab.point_at(picture, ring(degrees).0, ring(degrees).1)
}

// Presses at one angle and moves to another, without letting go.
pub fn pull(tab: BrowserTab, from: F64, to: F64) {
  point_at_ring(tab, from)
  tab.pointer_down()
  point_at_ring(tab, to)
}

// Every frame of a wait has to be drawn, and the strings throb in each, so at 60 a second a test
// that waits is slow. A glide takes at least two frames, so at this rate it's over in a second.
pub fn draw_few_frames(tab: BrowserTab) { tab.set_frame_rate(2) }

// Opens the page for a test that waits, or has many steps, but doesn't watch anything move.
pub fn open_page(address: Str = "/") -> BrowserTab {
  tab = open_tab(address)
  draw_few_frames(tab)
  tab
}

// Scrolls the list or the page that the target is in, by more than the height of either.
pub fn scroll_to_top(tab: BrowserTab, target: Str) { tab.scroll_by(target, 0.0, -5000.0) }

// The notes have finished gliding, so a drag finds each in its seat.
pub fn open_in_equal_temperament() -> BrowserTab {
  tab = open_page()
  tab.click("Equal temperament")
  wait(1s)
  tab
}

pub data SilentStrings {}

pub SilentStrings is Strings {
  fn pluck(self, _pitch: Pitch) {}
  fn sustain(self, _pitches: [Pitch]) {}
}

// The frequencies that the instrument was last told to keep ringing.
pub fn ringing() -> Text {
  call = Strings.sustain.calls.last() else return ""
  call.args.pitches.map(pitch => pitch.hertz.to_fixed(2)).join(" ")
}

pub fn plucked() -> Text {
  Strings.pluck.calls.map(call => notes.key_name(call.args.pitch.key)).join(" ")
}

pub fn keys_down(tab: BrowserTab) -> Int { tab.count(css(".key[aria-pressed=true]")) }

pub fn played(tab: BrowserTab) -> Text { tab.texts(css(".played .chord")).join(" ") }

pub const prelude = """
  C Dm7/C G7/B C | Am/C D7/C G/B Cmaj7/B | Am7 D7 G C#dim7/G
  Dm/F Bdim7/F C/E Fmaj7/E | Dm7 G7 C C7 | Fmaj7 F#dim7 Ab-F-B-C-D G7
  C/G G-C-D-F G7 F#dim7/G | C/G G-C-D-F G7 C7 | Dm7/C G7/C C
  """

pub fn use_piece(tab: BrowserTab, text: Str) {
  // A long piece would be slow to type.
  tab.type("My piece", text.first_bytes(20))
  if text.size > 20 { tab.paste("My piece", text[text.first_bytes(20).size..]) }
  tab.click("Use this piece")
}

pub fn open_with_piece(text: Str) -> BrowserTab {
  tab = open_page()
  use_piece(tab, text)
  tab
}

// Each bar's name and score.
pub fn bars(tab: BrowserTab) -> Text { tab.texts(css(".bar b, .bar small")).join(" ") }

pub fn beats(tab: BrowserTab) -> Text { tab.texts(css(".beats b")).join(" ") }

pub fn score(tab: BrowserTab) -> Text { tab.texts(css(".score strong")).join("") }

// The scores beside the historical tunings.
pub fn figures(tab: BrowserTab) -> Text { tab.texts(css(".figure")).join(" ") }
