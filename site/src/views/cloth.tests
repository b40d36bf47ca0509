import test_tabs { BrowserTab, css, open_blank_tab, open_tab, wait }
import ../helpers { SilentStrings }
import ../sound/strings { Strings }
import ./films { Film, film, on_table }

with test_tabs, Strings = SilentStrings {}

fn watch(tab: BrowserTab, name: Str, time: Duration) -> Film {
  film(tab, [on_table(name)], time)[0]
}

test "a third throbs at its beat rate, which doubles an octave higher" {
  set_time_limit(120s)
  tab = open_tab("/")
  tab.click("Equal temperament")
  (letters, rate) = each((["z", "c"], 5.19), (["q", "e"], 10.38))
  for letter in letters { tab.key_down(letter) }
  expect watch(tab, "C–E", 2s).throbs_a_second().is_near(rate, 0.05)
}

test "a pure third sits still, while the silent wolf throbs as it would below middle C" {
  tab = open_tab("/")
  tab.click("C major")
  expect watch(tab, "C–E", 1s).extremes() == (0.0, 0.0)
  expect watch(tab, "G♯–E♭", 1s).throbs_a_second().is_near(12.8, 0.1)
}

test "a string joins its own two pegs" {
  tab = open_tab("/")
  tab.click("Equal temperament")
  tab.click("A minor")
  wait(1s)
  expect tab.count(css(".wire")) == 14 and tab.count(css(".wire.sounding")) == 3
  expect tab.attribute(css("[data-interval='A–C']"), "transform")
    == "translate(84.0 -84.0) rotate(-135.0)"
}

test "the wolf howls only when its fifth sounds, and the fastest beats are a blur" {
  tab = open_tab("/")
  tab.click("G♯ major")
  expect tab.count(css(".howling")) == 1 and tab.count(css("[data-interval='G♯–C'] .blurred")) == 1
  tab.click("E major")
  expect tab.count(css(".howling")) == 0 and tab.count(css(".blurred")) == 0
}

test "nothing throbs for someone who has asked for less motion" {
  tab = open_blank_tab()
  tab.set_reduced_motion(true)
  tab.visit("/")
  expect watch(tab, "G♯–E♭", 1s).extremes() == (28.0, 28.0)
}

test "the strings follow her wish for less motion, if it changes while the page is open" {
  set_time_limit(120s)
  tab = open_tab("/")
  for is_reduced in [true, false] {
    tab.set_reduced_motion(is_reduced)
    wait(100ms)
    filmed = watch(tab, "G♯–E♭", 1s)
    expect if is_reduced {
      filmed.extremes() == (28.0, 28.0)
    } else {
      filmed.throbs_a_second().is_near(12.8, 0.1)
    }
  }
}
