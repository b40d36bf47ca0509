import test_tabs { BrowserTab, css, open_tab, wait }
import ../helpers { SilentStrings, beats, meantone, plates, wolf_report }
import ../sound/strings { Strings }
import ./films { film, in_panel }

with test_tabs, Strings = SilentStrings {}

fn rows(tab: BrowserTab) -> Text {
  tab.texts(css(".beats b, .beats small, .beats .rate")).join(", ")
}

fn button(label: Str) -> Text { css(".beats [aria-label='{label}']") }

test "the last chord's intervals are listed, even after it has faded" {
  tab = open_tab("/")
  expect rows(tab) == ""
  tab.click("A major")
  wait(4s)

  // The notes are at 220, 275 and 328.977 Hz.
  expect rows(tab)
    == "A3–E4, 165 units narrow, 2.0/s, A3–C♯4, pure, 0.0/s, C♯4–E4, 165 units narrow, 5.1/s"
}

test "a row's string throbs at the rate beside it" {
  tab = open_tab("/")
  tab.click("A major")
  expect film(tab, [in_panel("C♯–E")], 1s)[0].throbs_a_second().is_near(5.1, 0.1)
}

test "a narrow fifth that's inverted is a wide fourth" {
  tab = open_tab("/")
  for letter in ["c", "n"] { tab.key_down(letter) }
  expect rows(tab) == "E3–A3, 165 units wide, 2.0/s"
}

test "making the wolf's fifth pure pushes the wolf to the next seat" {
  tab = open_tab("/")
  tab.click("G♯ major")
  tab.click(button("Make G♯–D♯ pure"))
  expect plates(tab).ends_with(" 0 +930 −165 −165")
    and wolf_report(tab) == "The wolf sits at E♭–B♭."
}

test "locks on both thirds hold their fifth too, and the page says so" {
  tab = open_tab("/")
  tab.click("C major")
  for label in ["Lock C–E", "Lock E–G", "Make C–G pure"] { tab.click(button(label)) }
  expect plates(tab) == meantone and tab.count(css(".padlock")) == 2
  expect tab.is_disabled(button("Make E–G pure"))
  expect tab.has_text(css(".toast"), "C–G can’t be made pure.")
}

test "a chord button's notes are spelled from its root, in the beats panel alone" {
  (chord, names) = each(
    ("F♯ major", "F♯3–C♯4 F♯3–A♯3 A♯3–C♯4"),
    ("G♯ major", "G♯3–D♯4 G♯3–B♯3 B♯3–D♯4"),
    ("F minor", "F3–C4 A♭3–C4 F3–A♭3"),
    ("E♭ minor", "E♭3–B♭3 G♭3–B♭3 E♭3–G♭3"),
  )

  tab = open_tab("/")
  tab.click("Werckmeister III")
  tab.click(chord)
  expect beats(tab) == names
  expect tab.texts(css(".seat")).join(" ") == "C G D A E B F♯ C♯ G♯ E♭ B♭ F"
  expect tab.is_visible("Play G♯–E♭")
}

test "a row's buttons, and their refusals, use its spelling" {
  tab = open_tab("/")
  tab.click("F♯ major")
  for label in ["Lock F♯–C♯", "Lock A♯–C♯", "Make F♯–A♯ pure"] { tab.click(button(label)) }
  expect tab.has_text(css(".toast"), "F♯–A♯ can’t be made pure.")
}

test "a spelling lasts only as long as the button's key is down" {
  tab = open_tab("/")
  for label in ["Hold", "F♯ major", "C♯4", "C♯3"] { tab.click(label) }
  expect beats(tab) == "C♯3–F♯3 F♯3–A♯3 C♯3–A♯3"
  for label in ["B♭3", "B♭3"] { tab.click(label) }
  expect beats(tab) == "C♯3–F♯3 F♯3–B♭3 C♯3–B♭3"
}

test "the chord that accompanies a note has the table's names" {
  tab = open_tab("/")
  tab.press_in("Pitch of F♯", "right")
  expect beats(tab) == "F♯3–C♯4 F♯3–B♭3 B♭3–C♯4"
}
