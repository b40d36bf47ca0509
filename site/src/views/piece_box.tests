import test_tabs { css, open_tab, role, wait }
import ../helpers {
  SilentStrings, bars, equal, keys_down, meantone, open_in_equal_temperament, open_page,
  open_with_piece, plates, played, prelude, score, scroll_to_top, use_piece,
}
import ../sound/strings { Strings }

with test_tabs, Strings = SilentStrings {}

const cadence = "C 134 F 134 G 134 C 134"

test "the whole prelude is scored, favored and rounded, and Undo leaves it in use" {
  tab = open_with_piece(prelude)
  scores = tab.texts(css(".bar small"))
  expect scores.size == 35 and score(tab) == "320"
  expect [scores[0], scores[11], scores[22]] == ["134", "726", "788"]
  expect tab.is_disabled("Undo")
  tab.click("Favor my chords")
  expect score(tab) == "256"
  tab.click("Round the table")
  expect tab.has_text(role(:dialog), "would rise from 256 to 382.")
  tab.click("Keep my tuning")
  tab.click("Undo")
  expect score(tab) == "320" and tab.count(css(".bar")) == 35
}

test "each bar has her spelling, and its own score and color" {
  tab = open_with_piece("Ab Db Eb7 Ab")
  expect bars(tab) == "A♭ 968 D♭ 1102 E♭7 721 A♭ 968" and score(tab) == "934"
  expect tab.attribute("Bar 2, D♭", "style") == "--sourness: 1;"
  tab.click("Equal temperament")
  expect bars(tab) == "A♭ 369 D♭ 369 E♭7 400 A♭ 369"
  expect tab.attribute("Bar 2, D♭", "style") == "--sourness: 0.51;"
}

test "nothing is remembered while a piece is in use, and then the list comes back" {
  tab = open_page()
  tab.click("F♯ major")
  expect score(tab) == "1102"
  use_piece(tab, "C F G C")
  expect score(tab) == "134" and played(tab) == ""
  tab.click("B major")
  for letter in ["x", "v", "n"] { tab.key_down(letter) }
  for letter in ["x", "v", "n"] { tab.key_up(letter) }
  tab.type("Piece", "La Folia (minor)")
  tab.click("Play")
  wait(5s)
  expect bars(tab) == cadence and score(tab) == "134" and Strings.pluck.calls.size == 21
  tab.click("Stop")
  tab.click("Put it away")
  expect played(tab) == "F♯" and score(tab) == "1102" and bars(tab) == ""
  expect tab.value("My piece") == "C F G C" and tab.is_focused("Use this piece")
}

test "a refusal says what's wrong, and changes nothing" {
  (text, message) = each(
    ("C H7 G", "Bar 2: “H7” isn’t a chord that the page can read."),
    ("C | G | C-D", "Bar 3: “C-D” needs a fifth or a third."),
    ("C am", "Bar 2: “am” isn’t a chord that the page can read."),
    ("", "There are no bars. Write 1 to 200."),
    ("C ".repeat(201), "That’s too many bars. The limit is 200."),
  )

  tab = open_with_piece("C F G C")
  use_piece(tab, text)
  expect tab.texts(css(".refusal")) == [message] and tab.value("My piece") == text
  expect bars(tab) == cadence and score(tab) == "134" and plates(tab) == meantone
  expect Strings.pluck.calls.is_empty()
  use_piece(tab, "Am")
  expect not tab.is_visible(message) and bars(tab) == "Am 134"
}

test "typing in the box plays no note, and undoes no tuning" {
  set_time_limit(120s)
  tab = open_in_equal_temperament()
  for label in ["Vallotti", "Undo"] { tab.click(label) }
  tab.focus("My piece")
  for key in ["shift+b", "b", "m", "7", "space", "left"] { tab.press(key) }
  expect tab.value("My piece").lower_ascii() == "bbm7 "
  tab.press(each("ctrl+z", "ctrl+shift+z"))
  expect Strings.pluck.calls.is_empty() and plates(tab) == equal
}

test "a key that's let go in the box comes up, and a letter on the list of pieces still plays" {
  tab = open_tab("/")
  tab.focus("Piece")
  tab.key_down("z")
  expect keys_down(tab) == 1
  tab.focus("My piece")
  tab.key_up("z")
  expect keys_down(tab) == 0
}

test "with 200 bars, the table, the keyboard, the score and its buttons show together" {
  set_time_limit(120s)
  tab = open_with_piece("F#" + " C".repeat(199))
  tab.resize(1280, 800)
  expect score(tab) == "155"
  if each(false, true) { use_piece(tab, "x".repeat(2000)) }
  scroll_to_top(tab, css("h1"))
  instrument = tab.bounding_box(css(".instrument"))
  expect instrument.y + instrument.height <= 800.0
  for box in tab.bounding_boxes(css("h1, .picture, .turns, .score, .retunings")) {
    expect box.y >= 0.0 and box.y + box.height <= instrument.y
  }

  tab.click("Favor my chords")
  expect score(tab) == "0"
}

test "the longest bars and the longest refusal fit a phone" {
  set_time_limit(120s)
  tab = open_with_piece("F#-A#-C#-Eb-G#-Bb ".repeat(200))
  tab.resize(340, 700)
  use_piece(tab, "x".repeat(2000))
  expect ["html", ".tuner", ".bars"].all(part => not tab.overflows_horizontally(css(part)))
}
