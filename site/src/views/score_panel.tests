import test_tabs { BrowserTab, css, open_tab, role, wait }
import ../helpers { SilentStrings, equal, meantone, open_page, plates, played, score }
import ../rules/notes
import ../sound/strings { Strings }

with test_tabs, Strings = SilentStrings {}

test "the score follows the chords that are remembered" {
  tab = open_tab("/")
  expect score(tab) == "–" and tab.is_disabled("Favor my chords")
  for chord in ["C major", "G♯ major", "C major"] { tab.click(chord) }
  expect played(tab) == "C G♯ C" and score(tab) == "569"
  tab.click("Forget G♯")
  expect played(tab) == "C C" and score(tab) == "134"
  for _ in 0..11 { tab.click("D minor") }
  expect played(tab) == "C" + " Dm".repeat(11)
  tab.click("Forget all")
  expect played(tab) == "" and score(tab) == "–"
}

test "a rolled chord counts once, and single notes and previews don't count" {
  tab = open_tab("/")
  tab.press_in("Pitch of D", "right")
  tab.press("x")
  for letter in ["z", "c", "b"] { tab.key_down(letter) }
  tab.key_up("b")
  tab.key_down("n")
  expect played(tab) == "C Am"
}

test "a chord that's built with Hold counts once" {
  tab = open_tab("/")
  tab.click("Hold")
  for key in ["G3", "B3", "D4", "F4"] { tab.click(key) }
  tab.press("escape")
  for key in ["C4", "E4"] { tab.click(key) }
  expect played(tab) == "G7 C·E"
}

test "favoring makes the wolf's own chord pure, and doing it twice changes nothing" {
  tab = open_tab("/")
  tab.click("G♯ major")
  tab.click("Favor my chords")
  expect score(tab) == "0" and tab.is_visible("The error score fell from 968 to 0.")
  expect plates(tab).ends_with(" 0 −220 −220 −220")
  tab.click("Favor my chords")
  expect tab.is_visible("The error score stays at 0. The page can find nothing lower.")
  tab.click("Undo")
  expect plates(tab) == meantone
}

test "favoring leaves a locked wolf where it is" {
  tab = open_tab("/")
  tab.click("Lock the plate G♯–E♭")
  tab.click("G♯ major")
  tab.click("Favor my chords")

  // The errors are 1095, 547 and 548.
  expect score(tab) == "774" and tab.texts(css(".plate text"))[8] == "+1095"
}

test "rounding the table goes ahead if the score is no worse" {
  tab = open_tab("/")
  if each(true, false) { tab.click("G♯ major") }
  tab.click("Round the table")
  expect plates(tab) == equal
}

test "rounding says when a lock has kept the table from being round" {
  tab = open_tab("/")
  tab.click("Lock the plate C–G")
  tab.click("Round the table")
  expect plates(tab).replace("−51", "−50") == "−165" + " −50".repeat(11)
  expect tab.has_text(css(".toast"), "Equal temperament, as nearly as your locks allow.")
}

test "rounding the table worsens the score only if she agrees" {
  tab = open_tab("/")
  tab.click("C major")
  tab.click("Round the table")
  expect tab.has_text(role(:dialog), "would rise from 134 to 369.")
  tab.click("Keep my tuning")
  expect plates(tab) == meantone
  tab.click("Round the table")
  tab.click("Round it anyway")
  expect plates(tab) == equal and score(tab) == "369"
}

test "the question's scores follow a piece that plays on behind it" {
  tab = open_page()
  tab.type("Piece", "All twelve keys")
  tab.click("Play")
  wait(1s)
  tab.click("Round the table")
  expect tab.has_text(role(:dialog), "would rise from 134 to 369.")
  always(() => tab.has_text(role(:dialog), " from {score(tab)} to 369."), () => wait(15s))
  expect score(tab) == "720" and tab.has_text(role(:dialog), "would fall from 720 to 369.")
  tab.click("Round it anyway")
  expect plates(tab) == equal and score(tab) == "369" and tab.count(role(:dialog)) == 0
}

test "with a lock in the way, the question still gives the score that rounding then leaves" {
  tab = open_page()
  for label in ["Lock the plate G♯–E♭", "Vallotti", "C major", "Favor my chords", "Play"] {
    tab.click(label)
  }

  tab.click("Round the table")
  at_first = tab.texts(css("dialog p"))
  wait(8s)
  (question, before) = (tab.texts(css("dialog p")), score(tab))
  tab.click("Round it anyway")
  expect question != at_first and question[0].ends_with(" from {before} to {score(tab)}.")
}

test "Escape, or a stray Enter, answers the question with a no" {
  tab = open_tab("/")
  tab.click("C major")
  tab.click("Round the table")
  expect tab.count(role(:dialog)) == 1
  tab.press(each("escape", "enter"))
  expect tab.count(role(:dialog)) == 0 and plates(tab) == meantone
}

test "a chord's cross stands apart from its name, and a full list still fits" {
  set_time_limit(120s)
  tab = open_tab("/")
  tab.resize(each(1280, 390), 800)
  for root in 0..12 { tab.click("{notes.name(root)} minor") }
  crosses = tab.bounding_boxes(css(".played .cross"))
  for at, name in tab.bounding_boxes(css(".played .name")) {
    expect crosses[at].x - (name.x + name.width) >= 8.0
  }

  (list, last) = (tab.bounding_box(css(".played")), tab.bounding_box("Forget all"))
  expect crosses.size == 12 and last.y + last.height <= list.y + list.height
}
