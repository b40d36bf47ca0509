import test_tabs { css, open_tab, wait }
import ../helpers { SilentStrings, keys_down, open_in_equal_temperament, pull, ringing }
import ../sound/strings { Strings }

with test_tabs, Strings = SilentStrings {}

test "the sour chords move with the wolf" {
  tab = open_tab("/")
  scores = tab.texts(css(".pad small"))
  expect scores[..12].join(" ") == "134 134 134 134 134 1102 1102 1102 968 134 134 134"
  expect scores[12..].join(" ") == "134 134 134 134 134 134 134 134 968 1102 1102 1102"
  tab.press_in("The wolf", "right")
  expect tab.texts(css(".pad small"))[4..11].join(" ") == "134 134 1102 1102 1102 968 134"
}

test "a chord's color follows its score" {
  tab = open_tab("/")
  expect tab.attribute("C major", "style") == "--sourness: 0.23;"
  expect tab.attribute("B major", "style") == "--sourness: 1;"
}

test "a chord rings for three seconds, or until the next" {
  tab = open_tab("/")
  tab.click("C minor")
  wait(2s)
  tab.click("A major")
  wait(2s)
  expect ringing() == "220.00 275.00 328.98" and tab.texts(css(".pad.sounding span")) == ["A"]
  wait(1s)
  expect ringing() == ""
}

test "with Hold on, keys stay down and are struck again until they're released" {
  tab = open_tab("/")
  tab.click("Hold")
  for key in ["A3", "B3", "A4", "B3"] { tab.click(key) }
  plucks = Strings.pluck.calls.size
  wait(4s)
  expect ringing() == "220.00 440.00" and Strings.pluck.calls.size == plucks + 2
  if each(true, false) { tab.click("Hold") } else { tab.press("escape") }
  expect ringing() == ""
}

test "turning Hold on catches the keys that are down" {
  tab = open_tab("/")
  tab.key_down("n")
  tab.click("Hold")
  tab.key_up("n")
  expect ringing() == "220.00"
}

test "a note that's dragged in silence is heard until a little after it's dropped" {
  tab = open_in_equal_temperament()
  tab.click("Hold")
  pull(tab, 90.0, 97.0)
  wait(4s)

  // A has come up to make a pure third with C♯.
  expect ringing() == "221.75 277.18 329.63"
  tab.pointer_up()
  wait(3s)
  expect keys_down(tab) == 0
}

test "moving the wolf sounds its fifth, but doesn't interrupt a chord" {
  tab = open_tab("/")
  tab.press_in("The wolf", "right")
  expect Strings.pluck.calls.map(call => notes.key_name(call.args.pitch.key)) == ["E♭3", "B♭3"]
  tab.click("A major")
  tab.press_in("The wolf", "right")
  expect ringing() == "220.00 275.00 328.98"
}
