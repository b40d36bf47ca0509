import random
import test_tabs { BrowserTab, css, open_tab, wait }
import ../helpers { SilentStrings, equal, meantone, open_in_equal_temperament, plates }
import ../sound/strings { Strings }

with test_tabs, Strings = SilentStrings {}

test "the tuning and its locks survive a reload" {
  tab = open_in_equal_temperament()
  tab.click("Lock the plate D–A")
  wait(400ms)
  tab.reload()
  expect plates(tab) == equal and tab.attribute("Lock the plate D–A", "aria-pressed") == "true"
}

test "a copied link has the very latest change" {
  tab = open_in_equal_temperament()
  tab.click("Lock the plate D–A")
  tab.click("Copy a link to this tuning")
  expect (tab.copied() else "").ends_with("/?tuning=0.0.0.0.0.0.0.0.0.0.0.0.2")
}

test "a damaged link opens in meantone, and says so" {
  tab = open_tab("/?tuning=0.0.0")
  expect plates(tab) == meantone and tab.has_text(css(".toast"), "couldn’t be read")
}

test "a run of arrow keys survives a reload that comes straight after it" {
  tab = open_in_equal_temperament()
  for _ in 0..10 {
    wait(200ms)
    tab.press_in("Pitch of G", "right")
  }

  tab.reload()
  expect plates(tab) == "+90 −210" + " −60".repeat(10)
}

type Step = push_note | lock | undo | pause | reload | open_link

fn shown(tab: BrowserTab) -> (Text, Int) { (plates(tab), tab.count(css(".padlock"))) }

// A session is too slow to generate by the hundred, so this draws a few long ones.
test "a reload at any moment loses nothing, and the address soon catches up" {
  set_time_limit(5m)
  var rng = random.new(each(1, 2, 3, 4))
  tab = open_tab("/")
  tab.set_frame_rate(1)
  for turn in 0..24 {
    before = shown(tab)
    match Step.all[rng.below(Step.all.size)] {
      :push_note => tab.press_in("Pitch of G", "right")
      :lock => tab.click("Lock the plate G–D")
      :undo => tab.press("ctrl+z")
      :pause => wait(200ms)
      :reload => {
        tab.reload()
        expect shown(tab) == before
      }
      :open_link => {
        // Each link has its own pitch, since going to the same address again is a reload.
        tab.visit("/?tuning={List.filled(12, "{turn}").join(".")}")
        expect shown(tab) == (equal, 0)
      }
    }
  }

  wait(400ms)
  expect shown(open_tab(tab.address(), browser: "friend")) == shown(tab)
}
