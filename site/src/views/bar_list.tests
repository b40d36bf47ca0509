import test_tabs { css, wait }
import ../helpers {
  SilentStrings, beats, open_with_piece, plucked, score, scroll_to_top, use_piece,
}
import ../sound/strings { Strings }

with test_tabs, Strings = SilentStrings {}

test "pressing a bar sounds its notes, and the beats panel spells them as she would" {
  (bar, keys, names) = each(
    ("Bar 1, A♭", "G♯3 C4 E♭4", "A♭3–E♭4 A♭3–C4 C4–E♭4"),
    ("Bar 2, D♭/F", "F3 G♯3 C♯4", "A♭3–D♭4 F3–D♭4 F3–A♭3"),
    ("Bar 3, G♭-A♯", "F♯3 B♭3", "G♭3–A♯3"),
  )

  tab = open_with_piece("Ab Db/F Gb-A#")
  before = score(tab)
  tab.click(bar)
  expect plucked() == keys and beats(tab) == names and score(tab) == before
  expect not tab.has_text(css(".beats"), "G♯")
}

test "Tab stops at one bar, and the arrow keys reach the others" {
  tab = open_with_piece("C F G Am")
  tab.press_in("Put it away", "tab")
  expect tab.is_focused("Bar 1, C")
  for key in ["end", "right", "left", "up", "enter"] { tab.press(key) }
  expect plucked() == "F3 A3 C4"
  tab.press("tab")
  expect tab.is_focused("Favor my chords")
  tab.press("shift+tab")
  expect tab.is_focused("Bar 2, F")

  // The bar that Tab stopped at has gone.
  use_piece(tab, "D")
  tab.press_in("Put it away", "tab")
  expect tab.is_focused("Bar 1, D")
}

test "the list follows the sounding bar without moving the page, unless she scrolls away" {
  set_time_limit(120s)
  tab = open_with_piece("F#-A#-C#-Eb-G#-Bb ".repeat(30))
  tab.resize(1280, 800)
  tab.click("Play")
  tab.scroll_by(css("h1"), 0.0, 250.0)
  wait(800ms)
  list = tab.bounding_box(css(".bars"))
  for _ in 0..12 {
    wait(1600ms)
    bar = tab.bounding_box(css(".bar[aria-current=true]"))
    expect list.y <= bar.y and bar.y + bar.height <= list.y + list.height
  }

  expect tab.bounding_box(css(".bars")) == list
  scroll_to_top(tab, css(".bars"))
  wait(4s)
  expect tab.bounding_box(css("#bar-0")).overlaps(tab.bounding_box(css(".bars")))
}
