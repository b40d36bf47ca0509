import test_tabs { css, open_tab, role }
import ./helpers { SilentStrings, equal, meantone, plates, score, wolf_report }

with test_tabs

test "the page opens in meantone, with the wolf in its usual seat" {
  tab = open_tab("/")
  expect tab.texts(css(".seat")).join(" ") == "C G D A E B F♯ C♯ G♯ E♭ B♭ F"
  expect plates(tab) == meantone
  expect tab.texts(css(".total")) == ["−720"]
  expect wolf_report(tab) == "The wolf sits at G♯–E♭."
  expect tab.has_text(css(".wolf-report"), "That fifth is 1095 units wide, or 35.7 cents.")
}

test "the example in README.md runs as it's shown" {
  tab = open_tab("/")
  tab.click("G♯ major")
  expect score(tab) == "968"
  tab.click("Favor my chords")
  expect tab.is_visible("The error score fell from 968 to 0.")
  expect tab.texts(css(".plate text"))[8] == "0" and wolf_report(tab) == "The wolf is asleep."
  tab.click("Round the table")
  expect tab.has_text(role(:dialog), "would rise from 0 to 369.")
  tab.click("Round it anyway")
  expect plates(tab) == equal
}

test "a well temperament puts the wolf to sleep" {
  tab = open_tab("/")
  tab.click("Werckmeister III")
  expect plates(tab) == "−180 −180 −180 0 0 −180 0 0 0 0 0 0"
  expect tab.attribute("Werckmeister III", "aria-pressed") == "true"
  expect wolf_report(tab) == "The wolf is asleep." and tab.count(css(".face.asleep")) == 1
}

test "the real harpsichord plays in a real browser, without complaint" {
  tab = open_tab("/")

  // Touching the page moves this test to Chromium.
  tab.tap("C♯3")
  tab.key_down("q")
  tab.click("Pythagorean")
  tab.key_up("q")
  expect tab.browser_messages() == []
}

test "the page fits a phone, a tablet and a laptop" {
  tab = open_tab("/")
  tab.resize(each(340, 800, 1100), 700)
  expect not tab.overflows_horizontally(css("html"))
}

test "on a small laptop, the table and the keyboard are in view together" {
  tab = open_tab("/")
  tab.resize(1280, 650)
  instrument = tab.bounding_box(css(".instrument"))
  expect instrument.y + instrument.height <= 650.0
  expect not instrument.overlaps(tab.bounding_box(css(".picture")))
}
