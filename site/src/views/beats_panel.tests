import test_tabs { BrowserTab, css, open_tab, wait }
import ../helpers { SilentStrings, count_throbs, meantone, plates, watch_string, wolf_report }
import ../sound/strings { Strings }

with test_tabs, Strings = SilentStrings {}

fn rows(tab: BrowserTab) -> Text {
  tab.texts(css(".beats b, .beats small, .beats .rate")).join(", ")
}

fn button(label: Str) -> Text { css(".beats [aria-label='{label}']") }

test "the last chord's intervals are listed, even after it has faded" {
  tab = open_tab("/")
  expect rows(tab) == ""
  tab.click("A major")
  wait(4s)

  // The notes are at 220, 275 and 328.977 Hz.
  expect rows(tab)
    == "A3–E4, 165 units narrow, 2.0/s, A3–C♯4, pure, 0.0/s, C♯4–E4, 165 units narrow, 5.1/s"
}

test "a row's string throbs at the rate beside it" {
  tab = open_tab("/")
  tab.click("A major")
  expect count_throbs(watch_string(tab, ".beats li:last-child .throb", 1)) == 5
}

test "a narrow fifth that's inverted is a wide fourth" {
  tab = open_tab("/")
  for letter in ["c", "n"] { tab.key_down(letter) }
  expect rows(tab) == "E3–A3, 165 units wide, 2.0/s"
}

test "making the wolf's fifth pure pushes the wolf to the next seat" {
  tab = open_tab("/")
  tab.click("G♯ major")
  tab.click(button("Make G♯–E♭ pure"))
  expect plates(tab).ends_with(" 0 +930 −165 −165")
    and wolf_report(tab) == "The wolf sits at E♭–B♭."
}

test "locks on both thirds hold their fifth too, and the page says so" {
  tab = open_tab("/")
  tab.click("C major")
  for label in ["Lock C–E", "Lock E–G", "Make C–G pure"] { tab.click(button(label)) }
  expect plates(tab) == meantone and tab.count(css(".padlock")) == 2
  expect tab.is_disabled(button("Make E–G pure"))
  expect tab.has_text(css(".toast"), "C–G can’t be made pure.")
}
