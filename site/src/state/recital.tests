import test_tabs { BrowserTab, css, open_tab, wait }
import ../helpers {
  SilentStrings, bars, beats, keys_down, open_with_piece, played, plucked, score, use_piece,
}
import ../sound/strings { Strings }

with test_tabs, Strings = SilentStrings {}

fn marked(tab: BrowserTab) -> Text {
  tab.texts(css(".bar[aria-current=true] .position")).join(" ")
}

fn down(tab: BrowserTab) -> Text { tab.texts(css(".seat.sounding")).join(" ") }

test "her piece loops with its sounding bar marked, until it's put away" {
  tab = open_with_piece("C C/Bb C7 C-E-G-Bb Cb B")
  expect bars(tab) == "C 134 C/B♭ 142 C7 142 C-E-G-B♭ 142 C♭ 1102 B 1102"
  expect tab.texts(css("[aria-label=Piece] :checked")) == ["My piece"] and marked(tab) == ""
  tab.click("Play")
  wait(800ms)
  for bar in [1, 2, 3, 4, 5, 6] {
    expect marked(tab) == "{bar}" and score(tab) == "601"
    wait(1600ms)
  }

  music = "C3 E3 G3 B♭3 C4 E4 G4 C3 E3 G3 B♭3 C3 E3 G3 B♭3 B3 E♭4 F♯4 B3 E♭4 F♯4 C3 E3 G3"
  expect marked(tab) == "1" and plucked() == music
  tab.click("Put it away")
  wait(5s)
  expect plucked() == music and keys_down(tab) == 0 and played(tab) == ""
  expect tab.is_visible("Play") and tab.value("Piece") == "prelude"
  expect tab.count(css("option", text: "My piece")) == 0
}

test "it plays on while she tunes, and Stop takes the mark away" {
  tab = open_with_piece("Ab Cb")
  tab.click("Play")
  wait(1s)
  for label in ["Vallotti", "Favor my chords"] { tab.click(label) }
  tab.press_in("Pitch of D", "right")
  wait(1s)
  expect marked(tab) == "2" and beats(tab) == "C♭4–G♭4 C♭4–E♭4 E♭4–G♭4"
  tab.click("Stop")
  expect marked(tab) == "" and keys_down(tab) == 0
}

test "using text starts it from its first bar, whichever piece was playing" {
  set_time_limit(120s)
  tab = open_with_piece("C F G")
  if each(true, false) { tab.type("Piece", "La Folia (minor)") }
  tab.click("Play")
  wait(2s)
  (text, first) = each(("D A", "D A F♯"), ("C F G", "C G E"))
  use_piece(tab, text)
  wait(500ms)
  expect marked(tab) == "1" and down(tab) == first
}

test "a refusal doesn't interrupt it" {
  tab = open_with_piece("C F G")
  tab.click("Play")
  wait(2s)
  use_piece(tab, "H")
  wait(1500ms)
  expect marked(tab) == "3"
}

test "a built-in piece marks no bar, and plays on when hers is put away" {
  tab = open_with_piece("C F G")
  tab.click("Play")
  tab.type("Piece", "La Folia (minor)")
  wait(1s)
  expect marked(tab) == "" and down(tab) == "C G E♭"
  tab.click("Put it away")
  wait(1s)
  expect played(tab) == "G" and tab.is_visible("Stop")
}

test "she can go back to her piece from a built-in one" {
  tab = open_with_piece("D")
  tab.type("Piece", "La Folia (minor)")
  tab.type("Key", "in E")
  tab.type("Piece", "My piece")
  tab.click("Play")
  wait(1s)
  expect plucked() == "D3 F♯3 A3" and not tab.is_visible("Key")
}

test "putting her piece away brings back the built-in piece and key that she last picked" {
  tab = open_with_piece("C F G")
  tab.type("Piece", "Pachelbel’s chords")
  tab.type("Key", "in D")
  tab.click("Put it away")
  expect tab.texts(css("select :checked")) == ["Pachelbel’s chords", "in D"]
  use_piece(tab, "Am")
  tab.click("Put it away")
  expect tab.texts(css("select :checked")) == ["Pachelbel’s chords", "in D"]
  tab.click("Play")
  wait(6500ms)
  tab.click("Stop")
  expect played(tab) == "D A Bm F♯m"
}
