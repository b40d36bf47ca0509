import test_tabs { BrowserTab, css, open_tab }
import ../helpers { SilentStrings, open_in_equal_temperament, plates, ringing }
import ../sound/strings { Strings }

with test_tabs, Strings = SilentStrings {}

fn row(tab: BrowserTab, position: Size) -> Text {
  tab.texts(css(".ledger tbody td"))[5 * position..][..4].join(" ")
}

test "the ledger gives each interval's units, cents and beats" {
  tab = open_tab("/")
  expect row(tab, 3) == "A–E −165 −5.4 2.0"
  expect row(tab, 8) == "G♯–E♭ +1095 +35.7 12.8"
  tab.click("The major thirds")
  expect row(tab, 0) == "C–E 0 0.0 0.0"
  expect row(tab, 7) == "C♯–F +1260 +41.1 16.5"
  tab.click("Play A–C♯")
  expect ringing() == "220.00 275.00"
}

test "locking a pure C–E and rounding the table nearly gives Kirnberger III, as the page says" {
  tab = open_in_equal_temperament()
  for label in ["The major thirds", "Make C–E pure", "Lock C–E", "Round the table"] {
    tab.click(label)
  }

  expect plates(tab).replace("−8", "−7") == "−165 −165 −165 −165" + " −7".repeat(8)
}
