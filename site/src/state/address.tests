import test_tabs { css, open_tab, wait }
import ../helpers { equal, meantone, open_in_equal_temperament, plates }

with test_tabs

test "the tuning and its locks survive a reload" {
  tab = open_in_equal_temperament()
  tab.click("Lock the plate D–A")
  wait(400ms)
  tab.reload()
  expect plates(tab) == equal and tab.attribute("Lock the plate D–A", "aria-pressed") == "true"
}

test "a copied link has the very latest change" {
  tab = open_in_equal_temperament()
  tab.click("Lock the plate D–A")
  tab.click("Copy a link to this tuning")
  expect (tab.copied() else "").ends_with("/?tuning=0.0.0.0.0.0.0.0.0.0.0.0.2")
}

test "a damaged link opens in meantone, and says so" {
  tab = open_tab("/?tuning=0.0.0")
  expect plates(tab) == meantone and tab.has_text(css(".toast"), "couldn’t be read")
}

test "a run of arrow keys survives a reload that comes straight after it" {
  tab = open_in_equal_temperament()
  for _ in 0..10 {
    wait(200ms)
    tab.press_in("Pitch of G", "right")
  }

  tab.reload()
  expect plates(tab) == "+90 −210" + " −60".repeat(10)
}
