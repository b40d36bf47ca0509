import test_tabs { BrowserTab, css, open_blank_tab, open_tab, wait }
import ../helpers {
  SilentStrings, bars, equal, figures, meantone, open_in_equal_temperament, open_page,
  open_with_piece, picked, picture, plates, played, plucked, point_at_ring, pull, ringing, score,
  scroll_to_top, story, wolf_report,
}
import ../rules/notes { Note }
import ../sound/strings { Strings }

with test_tabs, Strings = SilentStrings {}

fn turn(tab: BrowserTab, direction: Str, times: Size = 1) {
  for _ in 0..times { tab.click("Turn {direction}") }
}

fn meantone_with_wolf_at(seat: Note) -> Text {
  List.filled_by(12, root => if root == seat { "+1095" } else { "−165" }).join(" ")
}

test "a turn takes the wolf out of a ringing chord, and Undo puts it back" {
  tab = open_tab("/")
  for label in ["Hold", "B major"] { tab.click(label) }
  expect score(tab) == "1102" and ringing() == "245.97 314.84 367.81"
  turn(tab, "clockwise")
  expect plates(tab) == meantone_with_wolf_at(9) and wolf_report(tab) == "The wolf sits at E♭–B♭."
  expect score(tab) == "134" and played(tab) == "B"
  expect ringing() == "245.97 307.46 367.81"
  expect tab.texts(css(".beats li:nth-child(2) :is(b, small)")) == ["B3–D♯4", "pure"]
  expect story(tab) == "Quarter-comma meantone, turned 1 seat clockwise."
  tab.click("Undo")
  expect wolf_report(tab) == "The wolf sits at G♯–E♭." and score(tab) == "1102"
  expect plates(tab) == meantone and tab.is_disabled("Undo")
}

test "her piece plays on as it's written while she turns, and a reload keeps the turns" {
  tab = open_with_piece("Ab Db Eb7 Ab")
  expect score(tab) == "934"
  tab.click("Play")
  wait(1s)
  turn(tab, "anticlockwise")
  expect score(tab) == "620"
  wait(1600ms)
  turn(tab, "anticlockwise")
  wait(1600ms)
  expect plucked() == "G♯3 C4 E♭4 C♯3 F3 G♯3 E♭3 G3 B♭3 C♯4" and tab.is_visible("Stop")
  for _ in 0..2 {
    expect plates(tab) == meantone_with_wolf_at(6) and wolf_report(tab) == "The wolf sits at F♯–C♯."
    expect score(tab) == "137" and bars(tab) == "A♭ 134 D♭ 134 E♭7 142 A♭ 134"
    expect figures(tab) == "463 934 654 519 521 466 379"
    expect story(tab) == "Quarter-comma meantone, turned 2 seats anticlockwise."
    tab.reload()
  }
}

test "a turn keeps her transposition, and goes into the address" {
  tab = open_with_piece("Ab Db Eb7 Ab")
  tab.type("Transpose", "+4")
  turn(tab, "clockwise")
  wait(400ms)
  friend = open_tab(tab.address(), browser: "friend")
  for either in [tab, friend] {
    expect plates(either) == meantone_with_wolf_at(9) and either.value("Transpose") == "4"
  }
}

test "a turn moves the sourest third, and picking the tuning again gives it unturned" {
  tab = open_tab("/")
  tab.click("Vallotti")
  expect tab.has_text(css(".wolf-report"), "The sourest major third is B–E♭, 660 units wide.")
  turn(tab, "clockwise")
  expect plates(tab) == "−120 −120 −120 −120 −120 −120 0 0 0 0 0 0" and picked(tab) == []
  expect story(tab) == "Vallotti, turned 1 seat clockwise."
  expect tab.has_text(css(".wolf-report"), "The sourest major third is F♯–B♭, 660 units wide.")
  tab.click("Vallotti")
  expect plates(tab) == "−120 −120 −120 −120 −120 0 0 0 0 0 0 −120" and picked(tab) == ["Vallotti"]
}

test "a turn doesn't ask though the score rises, and twelve come home" {
  tab = open_tab("/")
  for label in ["Werckmeister III", "C major"] { tab.click(label) }
  expect score(tab) == "213"
  turn(tab, "anticlockwise")
  expect tab.count(css("dialog")) == 0 and score(tab) == "342"
  expect plates(tab) == "−180 −180 0 0 −180 0 0 0 0 0 0 −180"
  turn(tab, "anticlockwise", times: 5)
  expect story(tab) == "Werckmeister III, turned 6 seats clockwise."
  turn(tab, "anticlockwise")
  expect story(tab) == "Werckmeister III, turned 5 seats clockwise."
  turn(tab, "anticlockwise", times: 5)
  expect story(tab).starts_with("Four fifths share the excess.")
  expect picked(tab) == ["Werckmeister III"] and score(tab) == "213"
}

test "turning equal temperament changes nothing, and is no step to undo" {
  tab = open_in_equal_temperament()
  for direction in ["clockwise", "anticlockwise"] {
    turn(tab, direction)
    expect plates(tab) == equal and picked(tab) == ["Equal temperament"]
  }

  tab.click("Undo")
  expect plates(tab) == meantone
}

test "the wolf goes with its figure among equally sour fifths, and A comes as near as it can" {
  tab = open_tab("/?tuning=0.500.1000.500.0.-500.-1000.-500.0.0.0.0")
  expect wolf_report(tab) == "The wolf sits at D–A."
  turn(tab, "clockwise")
  expect plates(tab) == "−60 +440 +440 −560 −560 −560 −560 +440 +440 −60 −60 −60"
  expect wolf_report(tab) == "The wolf sits at A–E." and story(tab) == "This tuning is your own."
  expect tab.attribute("Pitch of A", "aria-valuenow") == "560"
  expect tab.attribute("Pitch of C♯", "aria-valuenow") == "-1440"
  tab.click("Undo")
  expect wolf_report(tab) == "The wolf sits at D–A."
  expect tab.attribute("Pitch of A", "aria-valuenow") == "500"
  turn(tab, "anticlockwise", times: 3)
  expect wolf_report(tab) == "The wolf sits at F–C." and plates(tab).starts_with("−560")
}

test "a turned tuning is named however she got there" {
  tab = open_tab("/")
  pull(tab, 256.0, 225.0)
  tab.pointer_up()
  expect wolf_report(tab) == "The wolf sits at C♯–G♯." and picked(tab) == []
  expect story(tab) == "Quarter-comma meantone, turned 1 seat anticlockwise."
  turn(tab, "clockwise")
  expect picked(tab) == ["Quarter-comma meantone"]
}

test "Kirnberger III, centered on A♭, serves a piece in A♭ better than any that she can pick" {
  tab = open_with_piece("Ab Db Eb7 Ab")
  tab.click("Kirnberger III")
  turn(tab, "anticlockwise", times: 4)
  expect score(tab) == "183" and story(tab) == "Kirnberger III, turned 4 seats anticlockwise."
}

test "a lock stops just the turn that would change it, and the page says why" {
  tab = open_tab("/")
  tab.click("Lock the plate E♭–B♭")
  turn(tab, "anticlockwise")
  expect plates(tab) == meantone_with_wolf_at(7) and tab.count(css(".toast")) == 0
  turn(tab, "clockwise", times: 2)
  expect plates(tab) == meantone
  expect tab.has_text(css(".toast"), "Turning clockwise would move a locked interval.")
  expect tab.attribute("Lock the plate E♭–B♭", "aria-pressed") == "true"
  tab.click("Undo")
  expect plates(tab) == meantone_with_wolf_at(7)
}

test "a turn in the middle of a drag ends the drag, and Undo takes back just the turn" {
  tab = open_in_equal_temperament()
  pull(tab, 30.0, 37.0)
  tab.press_in("Turn clockwise", "enter")
  point_at_ring(tab, 40.0)
  tab.pointer_up()
  expect plates(tab) == "−60 +360 −480" + " −60".repeat(9)
  tab.click("Undo")
  expect plates(tab) == "+360 −480" + " −60".repeat(10)
}

test "Enter and Space each turn one seat, however long they're held" {
  tab = open_tab("/")
  (label, seat) = each(("Turn clockwise", 9), ("Turn anticlockwise", 7))
  key = each("enter", "space")
  tab.focus(label)
  tab.key_down(key)
  tab.key_repeat(key)
  tab.key_up(key)
  expect plates(tab) == meantone_with_wolf_at(seat) and tab.is_focused(label)
}

test "on a phone, each tap is a turn, however quickly they come" {
  tab = open_blank_tab()
  tab.add_touch_screen()
  tab.resize(340, 700)
  tab.visit("/")
  for label in ["Turn clockwise", "Turn clockwise", "Turn clockwise", "Turn anticlockwise"] {
    tab.tap(label)
  }

  expect plates(tab) == meantone_with_wolf_at(10) and not tab.overflows_horizontally(css("html"))
}

test "both buttons show with the table, clear of the instrument and of the wolf in any seat" {
  set_time_limit(5m)
  (width, height) = each((1280, 800), (1280, 650), (1200, 650), (1920, 1080), (390, 844))
  tab = open_page()
  tab.resize(width, height)
  others = css(".instrument, .tuner, .history, .toolbar, .seat, .face")
  for _ in 0..12 {
    // A test's click scrolls its button well clear of the instrument, as Tab would.
    scroll_to_top(tab, css("h1"))
    for box in tab.bounding_boxes(css(".turns button")) {
      expect tab.bounding_boxes(others).all(other => not other.overlaps(box))
      expect 0.0 <= box.x <= F64(width) - box.width and box.y + box.height <= F64(height)
    }

    expect tab.bounding_box(picture).y >= 0.0
    turn(tab, "clockwise")
    wait(1s)
  }
}
