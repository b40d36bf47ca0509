// The whole page, as it's used by someone who has only a keyboard.
import test_tabs { BrowserTab, css, open_tab }
import ./helpers { SilentStrings, open_page, played, use_piece }
import ./sound/strings { Strings }

with test_tabs, Strings = SilentStrings {}

const focused = css(":focus")
const controls = ":is(button, select, input, textarea, [role=button], [role=slider]):not(:disabled)"

// A chord of five notes fills the panels with buttons.
fn open_with_a_chord() -> BrowserTab {
  tab = open_page()
  letters = ["z", "c", "b", "m", "w"]
  for letter in letters { tab.key_down(letter) }
  for letter in letters { tab.key_up(letter) }
  tab
}

// The list of beats and the ledger have buttons with the same names.
fn name_of_focused(tab: BrowserTab) -> Text {
  "{tab.name_of(focused)}{if tab.count(css(".beats :focus")) > 0 { " in the beats" } else { "" }}"
}

// Presses a key until it comes to nothing new.
fn walk(tab: BrowserTab, key: Str) -> List<Text> {
  var names = List<Text>()
  while not names.has(name_of_focused(tab)) {
    names.push(name_of_focused(tab))
    tab.press(key)
  }

  names
}

test "Tab, and the arrow keys within a row, reach every control" {
  set_time_limit(10m)
  tab = open_with_a_chord()
  if each(false, true) {
    use_piece(tab, "C F G")
    tab.click(css("h1"))
  }

  var reached = List<Text>()
  while not reached.has("Lock F–C") {
    tab.press("tab")
    if tab.count(css("{controls}:focus")) > 0 { reached.push(name_of_focused(tab)) }
    if tab.count(css(":is(.key, .bar, [role=tab]):focus")) > 0 {
      reached += walk(tab, "left") + walk(tab, "right")
    }
  }

  expect Set.of(reached).size == tab.texts(css(controls)).size
}

test "on a small laptop, Tab brings a row of beats out from behind the instrument" {
  tab = open_with_a_chord()
  tab.resize(1280, 650)
  tab.press_in(css(".beats [aria-label='Lock C–E']"), "tab")
  expect tab.name_of(focused) == "Lock G–B"
  expect not tab.bounding_box(focused).overlaps(tab.bounding_box(css(".instrument")))
}

test "a disabled button that's behind the instrument doesn't take a click from Hold" {
  tab = open_with_a_chord()
  tab.resize(1280, 650)
  (button, hold) = (tab.bounding_box("Make C–E pure"), tab.bounding_box(css(".hold label")))
  expect button.overlaps(hold)
  tab.point_at(css("main"), max(button.x, hold.x) + 9.0, max(button.y, hold.y) + 5.0)
  tab.pointer_down()
  tab.pointer_up()
  expect tab.is_checked("Hold")
}

test "whatever Tab comes to can be seen, however short the window is" {
  set_time_limit(5m)
  tab = open_with_a_chord()
  (width, height) = each((1100, 480), (1366, 620))
  tab.resize(width, height)
  tab.press("tab")
  while tab.count(css(".room :focus")) > 0 {
    box = tab.bounding_box(focused)
    expect 0.0 < box.y + box.height / 2.0 < F64(height)
    expect tab.count(css(".instrument :focus")) > 0
      or not box.overlaps(tab.bounding_box(css(".instrument")))
    tab.press("tab")
  }

  expect tab.is_focused("The fifths")
}

test "a plate stays locked if Space is held a little too long" {
  tab = open_tab("/")
  tab.focus("Lock the plate C–G")
  tab.key_down("space")
  tab.key_repeat("space")
  tab.key_up("space")
  expect tab.attribute("Lock the plate C–G", "aria-pressed") == "true"
}

// The chords that are remembered, and how many padlocks, questions and Stop buttons show.
fn after_holding(target: Str, key: Str, repeats: Size) -> (Text, Int) {
  tab = open_tab("/")
  for chord in ["C major", "G major", "D major"] { tab.click(chord) }
  tab.focus(target)
  tab.key_down(key)
  for _ in 0..repeats { tab.key_repeat(key) }
  tab.key_up(key)
  (played(tab), tab.count(css(".padlock, dialog, [aria-label=Stop]")))
}

test "a key that's held on a button presses it just once" {
  set_time_limit(5m)
  target = each("Lock F–C", "Lock the plate F–C", "Forget C", "A minor", "Play", "Round the table")
  key = each("enter", "space")
  expect after_holding(target, key, 1) == after_holding(target, key, 0)
}
