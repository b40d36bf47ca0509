import test_tabs { css, open_tab }
import ../helpers { SilentStrings, wolf_report }
import ../sound/strings { Strings }

with test_tabs, Strings = SilentStrings {}

const report = css(".wolf-report")

test "under a sleeping wolf is the sourest major third, or the first of those that tie" {
  tab = open_tab("/")
  expect not tab.has_text(report, "sourest")
  (temperament, third) = each(
    ("Werckmeister III", "F♯–B♭, 660 units wide"),
    ("Equal temperament", "C–E, 420 units wide"),
  )
  tab.click(temperament)
  expect wolf_report(tab) == "The wolf is asleep."
  expect tab.has_text(report, "The sourest major third is {third}.")
}

test "the sourest major third may be the last one round the table" {
  // The four fifths from F to A are each 115 units wide.
  tab = open_tab("/?tuning=175.350.525.700.612.525.437.350.262.175.87.0")
  expect tab.has_text(report, "The sourest major third is F–A, 1120 units wide.")
}

test "the historical tunings stay put as the wolf falls asleep" {
  tab = open_tab("/")
  tab.resize(each(1280, 390), 800)
  gap = tab.bounding_box("Vallotti").y - tab.bounding_box(report).y
  tab.click("Vallotti")
  expect tab.bounding_box("Vallotti").y - tab.bounding_box(report).y == gap
}
