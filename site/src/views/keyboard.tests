import test_tabs { css, open_tab }
import ../helpers { SilentStrings, keys_down, played, ringing }
import ../sound/strings { Strings }

with test_tabs, Strings = SilentStrings {}

test "typed keys ring until they're let go, and follow the tuning meanwhile" {
  tab = open_tab("/")
  for letter in ["n", "2", "y"] { tab.key_down(letter) }
  tab.key_repeat("y")
  expect Strings.pluck.calls.size == 3
  expect ringing() == "220.00 275.00 440.00" and keys_down(tab) == 3
  tab.click("Equal temperament")
  expect ringing() == "220.00 277.18 440.00"
  tab.key_up("2")
  expect ringing() == "220.00 440.00" and keys_down(tab) == 2
}

test "a click plucks a key once, and lets it go" {
  tab = open_tab("/")
  tab.click("A2")
  expect Strings.pluck.calls.map(call => call.args.pitch.hertz.to_fixed(2)) == ["110.00"]
  expect keys_down(tab) == 0
}

test "the shortcut for Undo plays no note" {
  tab = open_tab("/")
  tab.press("ctrl+z")
  expect Strings.pluck.calls.is_empty()
}

test "several fingers play at once, and a canceled touch lets go of them all" {
  tab = open_tab("/")
  tab.finger_down("A3", 15.0, 66.0)
  tab.finger_down("A4", 15.0, 66.0, finger: 2)
  tab.key_down("n")
  tab.key_up("n")
  expect ringing() == "220.00 440.00"
  tab.cancel_touch()
  expect ringing() == ""
}

test "Tab and the arrow keys reach a key that has no letter" {
  tab = open_tab("/")
  tab.press_in("Hold", "tab")
  expect tab.is_focused("C3")
  for _ in 0..3 { tab.press("left") }
  tab.press("enter")
  expect ringing() == "110.00"
}

// An open list takes the keyboard, so the page never hears these keys come up.
test "opening the list of pieces leaves no key stuck down" {
  tab = open_tab("/")
  for letter in ["z", "b"] { tab.key_down(letter) }
  tab.click("Piece")
  expect keys_down(tab) == 0
}

test "however a key's release goes unheard, her next chord has just the keys that she plays" {
  tab = open_tab("/")
  tab.key_down("s")
  list = each("Piece", "Key")
  match each("click", "space", "enter", "down", "alt+down", "meta+k", "escape") {
    "click" => tab.click(list)
    "escape" => tab.press("escape")
    key => tab.press_in(list, key)
  }

  // This closes the list.
  tab.click(css("h1"))
  for letter in ["z", "c", "b"] { tab.key_down(letter) }
  expect played(tab) == "C" and keys_down(tab) == 3
}
