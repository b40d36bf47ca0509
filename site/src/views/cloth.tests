import test_tabs { BrowserTab, css, open_blank_tab, open_tab, wait }
import ../helpers { SilentStrings, count_throbs, watch_string }
import ../sound/strings { Strings }

with test_tabs, Strings = SilentStrings {}

fn watch(tab: BrowserTab, name: Str, seconds: Int) -> List<F64> {
  watch_string(tab, "[data-interval='{name}'] path", seconds)
}

test "a third throbs at its beat rate, which doubles an octave higher" {
  set_time_limit(120s)
  tab = open_tab("/")
  tab.click("Equal temperament")

  // C3–E3 beats 5.19 times a second.
  (letters, expected) = each((["z", "c"], 11), (["q", "e"], 21))
  for letter in letters { tab.key_down(letter) }
  expect count_throbs(watch(tab, "C–E", 2)) == expected
}

test "a pure third sits still, while the silent wolf throbs as it would below middle C" {
  tab = open_tab("/")
  tab.click("C major")
  expect watch(tab, "C–E", 1).all(bow => bow == 0.0)
  expect count_throbs(watch(tab, "G♯–E♭", 1)) == 13
}

test "a string joins its own two pegs" {
  tab = open_tab("/")
  tab.click("Equal temperament")
  tab.click("A minor")
  wait(1s)
  expect tab.count(css(".wire")) == 14 and tab.count(css(".wire.sounding")) == 3
  expect tab.attribute(css("[data-interval='A–C']"), "transform")
    == "translate(84.0 -84.0) rotate(-135.0)"
}

test "the wolf howls only when its fifth sounds, and the fastest beats are a blur" {
  tab = open_tab("/")
  tab.click("G♯ major")
  expect tab.count(css(".howling")) == 1 and tab.count(css("[data-interval='G♯–C'] .blurred")) == 1
  tab.click("E major")
  expect tab.count(css(".howling")) == 0 and tab.count(css(".blurred")) == 0
}

test "nothing throbs for someone who has asked for less motion" {
  tab = open_blank_tab()
  tab.set_reduced_motion(true)
  tab.visit("/")
  expect watch(tab, "G♯–E♭", 1).all(bow => bow == 28.0)
}

test "the strings follow her wish for less motion, if it changes while the page is open" {
  set_time_limit(120s)
  tab = open_tab("/")
  for is_reduced in [true, false] {
    tab.set_reduced_motion(is_reduced)
    wait(100ms)
    bows = watch(tab, "G♯–E♭", 1)

    // At 12.8 a second, the thirteenth throb comes just after this watch ends.
    expect if is_reduced { bows.all(bow => bow == 28.0) } else { count_throbs(bows) == 12 }
  }
}
