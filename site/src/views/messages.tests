import test_tabs { BrowserTab, css, open_tab, wait }
import ../helpers { SilentStrings, scroll_to_top }
import ../sound/strings { Strings }

with test_tabs, Strings = SilentStrings {}

fn open_with_a_lock(width: Int, height: Int) -> BrowserTab {
  tab = open_tab("/")

  // Messages find their place once a frame, and these tests look as little as 200 ms later.
  tab.set_frame_rate(10)
  tab.resize(width, height)
  tab.click("Lock the plate G♯–E♭")
  tab
}

// Whether a message is all in the window, and covers no key and no chord button.
fn is_clear(tab: BrowserTab, message: Str, width: Int, height: Int) -> Bool {
  box = tab.bounding_box(css(".toast", showing: message))
  0.0 <= box.x <= F64(width) - box.width
    and 0.0 <= box.y <= F64(height) - box.height
    and tab.bounding_boxes(css(".keyboard, .pads")).all(part => not part.overlaps(box))
}

const equal_message = "Equal temperament, as nearly as your locks allow."

test "a message can be read in full, and covers no key or chord button" {
  set_time_limit(120s)
  (width, height) = each((1280, 800), (390, 844))
  tab = open_with_a_lock(width, height)
  tab.click("Equal temperament")
  wait(300ms)
  expect is_clear(tab, equal_message, width, height)

  // She goes back to the top to play.
  scroll_to_top(tab, css("main"))
  wait(300ms)
  expect is_clear(tab, equal_message, width, height)
}

test "however the page is scrolled, no message covers the instrument" {
  set_time_limit(5m)
  (width, height) = each((1280, 800), (1280, 650), (820, 1180), (390, 844), (360, 640), (844, 390))
  tab = open_with_a_lock(width, height)
  for label in ["Pythagorean", "Vallotti", "Equal temperament"] { tab.click(label) }
  scroll_to_top(tab, css("main"))
  for _ in 0..14 {
    wait(200ms)
    expect is_clear(tab, equal_message, width, height)
    expect not tab.bounding_box(css(".toasts")).overlaps(tab.bounding_box(css(".instrument")))
    tab.scroll_by(css("main"), 0.0, 70.0)
  }
}

test "a message keeps its place while rounding's question is open" {
  tab = open_with_a_lock(1280, 800)
  for label in ["C major", "Favor my chords", "Round the table"] { tab.click(label) }
  wait(300ms)
  expect tab.count(css("dialog")) == 1 and is_clear(tab, "The error score fell", 1280, 800)
}
