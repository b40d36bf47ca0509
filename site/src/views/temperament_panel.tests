import test_tabs { BrowserTab, css, open_tab }
import ../rules/temperaments { Temperament }
import ../helpers { SilentStrings, figures, open_with_piece, prelude, pull, score }
import ../sound/strings { Strings }

with test_tabs, Strings = SilentStrings {}

fn marked(tab: BrowserTab) -> List<Text> { tab.texts(css(".choices button:has(.lowest) .name")) }

test "the figures go by the chords played and her locks, and all the lowest are marked" {
  tab = open_tab("/")
  expect figures(tab) == ""
  for chord in ["C major", "A minor"] { tab.click(chord) }
  expect figures(tab) == "538 134 213 166 134 213 369"
  expect marked(tab) == ["Quarter-comma meantone", "Kirnberger III"]
  for label in ["The major thirds", css(".ledger [aria-label='Lock C–E']")] { tab.click(label) }
  expect figures(tab) == "134 134 134 122 134 134 134" and marked(tab) == ["Werckmeister III"]
  expect tab.attribute("Werckmeister III", "aria-description") == "Error score 122, the lowest"
  tab.click("Werckmeister III")
  expect score(tab) == "122"
  tab.click("Forget all")
  expect figures(tab) == "" and tab.attribute("Vallotti", "aria-description") is none
}

test "the figures go by every bar of her piece, as it's transposed" {
  tab = open_with_piece(prelude)
  expect figures(tab) == "528 320 302 303 280 286 382" and marked(tab) == ["Kirnberger III"]
  tab.type("Transpose", "+6")
  expect figures(tab) == "353 939 676 491 496 511 382" and marked(tab) == ["Pythagorean"]
  tab.click("Put it away")
  expect figures(tab) == ""
}

test "with a lock, each figure is the score that picking gives, even in the middle of a drag" {
  set_time_limit(120s)
  tab = open_with_piece("E B F#m Ab")
  for label in ["The major thirds", css(".ledger [aria-label='Lock C–E']")] { tab.click(label) }
  is_dragging = each(false, true)
  for at, temperament in Temperament.all {
    if is_dragging { pull(tab, 180.0, 188.0) }
    figure = tab.texts(css(".figure"))[at]
    tab.press_in(temperament.label, "enter")
    if is_dragging { tab.pointer_up() }
    expect score(tab) == figure
  }
}
