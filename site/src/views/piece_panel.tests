import test_tabs { BrowserTab, wait }
import ../helpers {
  SilentStrings, bars, beats, keys_down, meantone, open_page, open_with_piece, plates, played,
  plucked, score, use_piece,
}
import ../sound/strings { Strings }

with test_tabs, Strings = SilentStrings {}

fn start_playing() -> BrowserTab {
  tab = open_page()
  tab.click("Play")
  tab
}

test "the prelude plays, undisturbed by tuning, and its bars count as played" {
  tab = start_playing()
  tab.press_in("Pitch of F♯", "right")
  tab.press_in("The wolf", "right")
  wait(1600ms)
  expect plucked() == "C4 E4 G4 C5 E5 G4 C5 E5" and keys_down(tab) == 5
  wait(6s)
  expect played(tab) == "C Dm7 G7"
}

test "another piece or key starts from its first bar" {
  tab = start_playing()
  tab.type("Key", "in D")
  tab.type("Piece", "La Folia (minor)")
  wait(2s)
  expect played(tab) == "C D Dm A"
}

test "Stop, Escape and a chord button each end the piece" {
  tab = start_playing()
  match each("Stop", "escape", "A minor") {
    "escape" => tab.press("escape")
    label => tab.click(label)
  }

  so_far = plucked()
  wait(5s)
  expect plucked() == so_far and keys_down(tab) == 0 and tab.is_visible("Play")
}

test "Transpose moves what's listed, scored and played, and leaves her text and the tuning" {
  tab = open_with_piece("Ab Db Eb7 Ab")
  expect not tab.is_visible("Key")
  tab.type("Transpose", "+4")
  expect bars(tab) == "C 134 F 134 G7 142 C 134" and score(tab) == "137"
  expect tab.value("My piece") == "Ab Db Eb7 Ab" and plates(tab) == meantone
  tab.click("Bar 1, C")
  expect beats(tab) == "C4–G4 C4–E4 E4–G4" and tab.is_disabled("Undo")
  tab.type("Transpose", "0")
  expect bars(tab) == "A♭ 968 D♭ 1102 E♭7 721 A♭ 968"
}

test "a piece that's playing starts again where it's transposed to" {
  tab = open_with_piece("C F")
  tab.click("Play")
  wait(2s)
  tab.type("Transpose", "−6")
  wait(1s)
  expect plucked() == "C3 E3 G3 F3 A3 C4 F♯2 B♭2 C♯3"
}

test "newly used text starts at 0, and refused text leaves the transposition" {
  tab = open_with_piece("C")
  tab.type("Transpose", "+6")
  use_piece(tab, "H")
  expect tab.value("Transpose") == "6" and bars(tab) == "F♯ 1102"
  use_piece(tab, "G")
  expect tab.value("Transpose") == "0" and bars(tab) == "G 134"
}

test "a built-in piece has its own key, while hers stays transposed" {
  tab = open_with_piece("C")
  tab.type("Transpose", "+2")
  tab.type("Piece", "La Folia (minor)")
  expect tab.value("Key") == "0" and not tab.is_visible("Transpose")
  expect bars(tab) == "D 134" and tab.is_visible("Your piece, in 1 bar, moved by +2")
}

test "opening Transpose leaves no key stuck down" {
  tab = open_with_piece("C")
  tab.key_down("z")
  if each(true, false) { tab.click("Transpose") } else { tab.press_in("Transpose", "space") }
  expect keys_down(tab) == 0
}
