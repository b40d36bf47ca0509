import test_tabs { css }
import ../helpers { SilentStrings, beats, open_with_piece, plucked, score, use_piece }
import ../sound/strings { Strings }

with test_tabs, Strings = SilentStrings {}

test "pressing a bar sounds its notes, and the beats panel spells them as she would" {
  (bar, keys, names) = each(
    ("Bar 1, A♭", "G♯3 C4 E♭4", "A♭3–E♭4 A♭3–C4 C4–E♭4"),
    ("Bar 2, D♭/F", "F3 G♯3 C♯4", "A♭3–D♭4 F3–D♭4 F3–A♭3"),
    ("Bar 3, G♭-A♯", "F♯3 B♭3", "G♭3–A♯3"),
  )

  tab = open_with_piece("Ab Db/F Gb-A#")
  before = score(tab)
  tab.click(bar)
  expect plucked() == keys and beats(tab) == names and score(tab) == before
  expect not tab.has_text(css(".beats"), "G♯")
}

test "Tab stops at one bar, and the arrow keys reach the others" {
  tab = open_with_piece("C F G Am")
  tab.press_in("Put it away", "tab")
  expect tab.is_focused("Bar 1, C")
  for key in ["end", "right", "left", "up", "enter"] { tab.press(key) }
  expect plucked() == "F3 A3 C4"
  tab.press("tab")
  expect tab.is_focused("Favor my chords")
  tab.press("shift+tab")
  expect tab.is_focused("Bar 2, F")

  // The bar that Tab stopped at has gone.
  use_piece(tab, "D")
  tab.press_in("Put it away", "tab")
  expect tab.is_focused("Bar 1, D")
}
