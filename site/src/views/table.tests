import random
import test_tabs { BrowserTab, css, open_blank_tab, open_tab, wait }
import ../helpers {
  SilentStrings, draw_few_frames, equal, meantone, open_in_equal_temperament, open_page, picture,
  plates, plucked, point_at_ring, pull, ring, ringing, scroll_to_top, wolf_report,
}
import ../rules/intervals { fifth }
import ../rules/notes
import ../sound/strings { Strings }

with test_tabs, Strings = SilentStrings {}

test "dragging a note passes units from one plate to the next, and is one step to undo" {
  tab = open_in_equal_temperament()
  pull(tab, 30.0, 31.2)
  expect plates(tab).starts_with("0 −120 −60")
  point_at_ring(tab, 37.0)
  tab.pointer_up()
  point_at_ring(tab, 20.0)
  expect plates(tab).starts_with("+360 −480 −60")
  expect tab.texts(css(".total")) == ["−720"]
  expect tab.attribute("Pitch of G", "transform") == "translate(170.9 -226.8)"

  tab.click("Undo")
  expect plates(tab) == equal
  tab.press("ctrl+shift+z")
  expect plates(tab).starts_with("+360 −480 −60")
}

test "a note stops at its neighbor, however far round the pointer goes" {
  tab = open_in_equal_temperament()
  pull(tab, 0.0, 100.0)
  point_at_ring(tab, 200.0)
  expect plates(tab).starts_with("−1080 −60") and plates(tab).ends_with("−60 +960")
}

test "Escape puts a dragged note back" {
  tab = open_in_equal_temperament()
  pull(tab, 30.0, 37.0)
  tab.press("escape")
  point_at_ring(tab, 38.0)
  tab.pointer_up()
  expect plates(tab) == equal
}

test "a second finger can't disturb a drag, and a canceled touch leaves no trace" {
  tab = open_in_equal_temperament()
  tab.finger_down(picture, ring(30.0).0, ring(30.0).1)
  tab.finger_down(picture, ring(180.0).0, ring(180.0).1, finger: 2)
  tab.finger_move(picture, ring(185.0).0, ring(185.0).1, finger: 2)
  tab.finger_up(finger: 2)
  tab.finger_move(picture, ring(37.0).0, ring(37.0).1)
  expect plates(tab) == "+360 −480" + " −60".repeat(10)
  tab.cancel_touch()
  expect plates(tab) == equal
}

test "a locked fifth's notes move together" {
  tab = open_in_equal_temperament()
  tab.click("Lock the plate G–D")
  pull(tab, 30.0, 37.0)
  tab.pointer_up()
  expect plates(tab).starts_with("+360 −60 −480")

  tab.press_in("Lock the plate G–D", "enter")
  tab.press_in("Pitch of G", "left")
  tab.press_in("Pitch of G", "shift+left")
  expect plates(tab).starts_with("+344 −44 −480")
}

test "locking a fifth in the middle of a drag ends the drag" {
  tab = open_in_equal_temperament()
  pull(tab, 30.0, 31.0)
  tab.press_in("Lock the plate C–G", "space")
  point_at_ring(tab, 37.0)
  tab.pointer_up()
  expect plates(tab).starts_with("0 −120") and tab.count(css(".padlock")) == 1
}

test "a historical tuning leaves a locked fifth alone, and says so" {
  tab = open_tab("/")
  tab.click("Lock the plate C–G")
  tab.click("Pythagorean")
  expect plates(tab) == "−165" + " +15".repeat(7) + " −705" + " +15".repeat(3)
  expect tab.has_text(css(".toast"), "Pythagorean, as nearly as your locks allow.")
}

test "the wolf can be dragged to another seat" {
  tab = open_tab("/")
  pull(tab, 256.0, 135.0)
  point_at_ring(tab, 45.0)
  tab.pointer_up()
  expect wolf_report(tab) == "The wolf sits at G–D."
  expect plates(tab) == "−165 +1095" + " −165".repeat(10)
}

test "the wolf won't take a locked seat, and the arrow keys pass over it" {
  tab = open_tab("/")
  tab.click("Lock the plate E♭–B♭")
  pull(tab, 256.0, 295.0)
  tab.pointer_up()
  expect plates(tab) == meantone and tab.has_text(css(".toast"), "The wolf can’t sit there.")
  tab.press_in("The wolf", "right")
  expect wolf_report(tab) == "The wolf sits at B♭–F."
}

test "a wolf that has no free seat stays where it is, and the page says why" {
  tab = open_tab("/")
  for root in 0..12 {
    if root != 8 { tab.click("Lock the plate {fifth(root).name()}") }
  }

  tab.press_in("The wolf", "left")
  expect tab.is_visible("The wolf has nowhere to go. Try unlocking something.")
  expect plates(tab) == meantone
}

test "Up and Down move the wolf one seat, with or without Shift" {
  tab = open_tab("/")
  tab.focus("The wolf")
  for (key, seat) in [("up", "E♭–B♭"), ("shift+up", "B♭–F"), ("down", "E♭–B♭")] {
    tab.press(key)
    expect wolf_report(tab) == "The wolf sits at {seat}."
  }
}

test "Up and Down move a note, but not with Ctrl, Alt or Meta" {
  tab = open_in_equal_temperament()
  tab.focus("Pitch of E")
  for key in ["ctrl+up", "alt+up", "meta+up"] {
    tab.press(key)
    expect plates(tab) == equal
  }

  tab.press("up")
  expect plates(tab) == "−60 −60 −60 −45 −75" + " −60".repeat(7)
  tab.press("shift+down")
  expect plates(tab) == "−60 −60 −60 −46 −74" + " −60".repeat(7)
}

test "a wolf that's refused a seat goes home, though it passed free seats on the way" {
  tab = open_tab("/")
  tab.click("Lock the plate F–C")
  pull(tab, 256.0, 320.0)
  expect wolf_report(tab) == "The wolf sits at B♭–F."
  point_at_ring(tab, 350.0)
  tab.pointer_up()
  expect tab.has_text(css(".toast"), "The wolf can’t sit there.")
  expect plates(tab) == meantone
}

test "between equally sour fifths, Undo and Escape put the wolf back where it sat" {
  tab = open_page()
  for label in ["C major", "G major", "Favor my chords"] { tab.click(label) }
  wait(1s)
  tab.press_in("The wolf", "right")
  expect plates(tab).starts_with("0 0 −330 −330") and wolf_report(tab) == "The wolf sits at A–E."

  tab.hover("The wolf")
  tab.pointer_down()
  point_at_ring(tab, 195.0)
  expect wolf_report(tab) == "The wolf sits at F♯–C♯."
  tab.press(each("escape", "ctrl+z"))
  tab.pointer_up()
  expect wolf_report(tab) == "The wolf sits at A–E."

  tab.click("Undo")
  expect plates(tab).starts_with("0 0 −330 −330") and wolf_report(tab) == "The wolf sits at D–A."
}

// Opens the page on a phone, with the middle of the table as near the window's middle as it can be.
fn open_on_phone(width: Int, height: Int) -> BrowserTab {
  tab = open_blank_tab()
  tab.add_touch_screen()
  tab.resize(width, height)
  tab.visit("/")
  draw_few_frames(tab)
  box = tab.bounding_box(picture)
  tab.scroll_by(css("h1"), 0.0, box.y + (box.height - F64(height)) / 2.0)
  tab
}

// Slides a finger between two points of the picture, and returns how far down the page scrolled.
fn swipe(tab: BrowserTab, from: (F64, F64), to: (F64, F64)) -> F64 {
  top = tab.bounding_box(picture).y
  tab.finger_down(picture, from.0, from.1)
  tab.finger_move(picture, to.0, to.1)
  tab.finger_up()
  top - tab.bounding_box(picture).y
}

fn place_of(tab: BrowserTab, label: Str) -> (F64, F64) {
  transform = tab.attribute(label, "transform") else panic("it has no place")
  (x, y) = transform.replace("translate(", "").replace(")", "").cut(' ')
  (x.to_float() else panic("it has no x"), y?.to_float() else panic("it has no y"))
}

fn is_untouched(tab: BrowserTab) -> Bool {
  plates(tab) == meantone and tab.count(css(".padlock")) == 0 and tab.is_disabled("Undo")
}

test "on a phone, the cloth and a plate scroll the page, and a tap still locks the plate" {
  set_time_limit(5m)
  (width, height) = each((568, 320), (640, 360), (375, 667))
  tab = open_on_phone(width, height)
  expect swipe(tab, (0.0, 0.0), (0.0, -120.0)) > 20.0 and is_untouched(tab)
  expect swipe(tab, (0.0, 0.0), (0.0, 120.0)) < -20.0 and is_untouched(tab)
  plate = place_of(tab, "Lock the plate D–A")
  expect swipe(tab, plate, (plate.0, plate.1 - 100.0)) > 20.0 and is_untouched(tab)
  for is_locked in ["true", "false"] {
    tab.tap("Lock the plate D–A")
    expect tab.attribute("Lock the plate D–A", "aria-pressed") == is_locked
  }
}

test "on a phone, a finger drags a note or the wolf, and the page stays still" {
  set_time_limit(5m)
  (width, height) = each((568, 320), (640, 360), (375, 667))
  tab = open_on_phone(width, height)
  expect swipe(tab, place_of(tab, "The wolf"), ring(285.0)) == 0.0
  expect wolf_report(tab) == "The wolf sits at E♭–B♭."
  wait(1s)
  seat = place_of(tab, "Pitch of A")
  expect swipe(tab, seat, (seat.0, seat.1 + 60.0)) == 0.0
  expect plates(tab).starts_with("−165 −165 +")
}

test "a swipe from any note or the wolf stays still, and one from anywhere else only scrolls" {
  set_time_limit(5m)
  tab = open_on_phone(375, 667)
  is_awake = each(true, false)
  if not is_awake { tab.tap("Vallotti") }
  scroll_to_top(tab, picture)
  wait(1s)
  before = plates(tab)
  var guests = List.filled_by(12, note => place_of(tab, "Pitch of {notes.name(note)}"))
  if is_awake { guests.push(place_of(tab, "The wolf")) }

  // These are the plates, the corner where the wolf sleeps, and a scatter over the whole square.
  var rng = random.new(if is_awake { 1 } else { 2 })
  others = List.filled_by(12, root => place_of(tab, "Lock the plate {fifth(root).name()}"))
    + [(-295.0, 300.0)]
    + List.filled_by(20, _ => (rng.float() * 720.0 - 360.0, rng.float() * 640.0 - 280.0))

  for from in others {
    // The wolf's ears reach this far.
    if guests.any(guest => (guest.0 - from.0).hypot(guest.1 - from.1) < 60.0) { continue }
    expect swipe(tab, from, (from.0, from.1 - 90.0)) > 10.0
    expect plates(tab) == before and tab.count(css(".padlock")) == 0
    scroll_to_top(tab, picture)
  }

  for from in guests {
    top = tab.bounding_box(picture).y
    tab.finger_down(picture, from.0, from.1)
    tab.finger_move(picture, from.0 - 60.0, from.1 - 150.0)
    expect plates(tab) != before and tab.bounding_box(picture).y == top
    tab.cancel_touch()
    wait(1s)
  }
}

test "a note's drag ends when the page is hidden, and is one step to undo" {
  set_time_limit(120s)
  tab = open_page()
  tab.click("Vallotti")
  wait(1s)
  vallotti = plates(tab)
  pull(tab, 90.0, 90.0 + 160.0 / 60.0)
  dragged = "−120 −120 +40 −280 −120 0 0 0 0 0 0 −120"
  expect plates(tab) == dragged
  struck = plucked()
  tab.hide()
  wait(10s)
  tab.show()
  expect plucked() == struck and ringing() == ""
  point_at_ring(tab, 30.0)
  expect plates(tab) == dragged
  tab.press("ctrl+z")
  expect plates(tab) == vallotti
  tab.press("ctrl+shift+z")
  tab.reload()
  expect plates(tab) == dragged
}

test "the wolf stays where it was held when the page was hidden" {
  tab = open_page()
  pull(tab, 256.0, 225.0)
  tab.hide()
  tab.show()
  for degrees in [135.0, 45.0, 315.0] { point_at_ring(tab, degrees) }
  expect plates(tab) == "−165 ".repeat(7) + "+1095" + " −165".repeat(4)
  expect wolf_report(tab) == "The wolf sits at C♯–G♯."
  tab.press("ctrl+z")
  expect wolf_report(tab) == "The wolf sits at G♯–E♭." and tab.is_disabled("Undo")
}
