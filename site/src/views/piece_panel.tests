import test_tabs { BrowserTab, open_tab, wait }
import ../helpers { SilentStrings, keys_down, played, plucked }
import ../sound/strings { Strings }

with test_tabs, Strings = SilentStrings {}

fn start_playing() -> BrowserTab {
  tab = open_tab("/")
  tab.set_frame_rate(2)
  tab.click("Play")
  tab
}

test "the prelude plays, undisturbed by tuning, and its bars count as played" {
  tab = start_playing()
  tab.press_in("Pitch of F♯", "right")
  tab.press_in("The wolf", "right")
  wait(1600ms)
  expect plucked() == "C4 E4 G4 C5 E5 G4 C5 E5" and keys_down(tab) == 5
  wait(6s)
  expect played(tab) == "C Dm7 G7"
}

test "another piece or key starts from its first bar" {
  tab = start_playing()
  tab.type("Key", "in D")
  tab.type("Piece", "La Folia (minor)")
  wait(2s)
  expect played(tab) == "C D Dm A"
}

test "Stop, Escape and a chord button each end the piece" {
  tab = start_playing()
  match each("Stop", "escape", "A minor") {
    "escape" => tab.press("escape")
    label => tab.click(label)
  }

  so_far = plucked()
  wait(5s)
  expect plucked() == so_far and keys_down(tab) == 0 and tab.is_visible("Play")
}
