import test_tabs { BrowserTab, css, role, wait }
import ../helpers {
  SilentStrings, bars, beats, meantone, open_page, plates, played, plucked, score, use_piece,
}
import ../performances {
  Stroke, chords_of, detached, random_strokes, strokes_of, type_all, type_part,
}
import ../rules/notes
import ../rules/temperaments { Temperament }
import ../sound/strings { Strings }

with test_tabs, Strings = SilentStrings {}

const c_to_am = "C3 E3 0–1500, G3 0–600, A3 500–1500"
const e_to_am = "E3 0–1000, G♯3 B3 0–540, A3 C4 500–1000"

fn after_playing(performance: Str) -> BrowserTab {
  tab = open_page()
  type_all(tab, strokes_of(performance))
  tab
}

test "a cadence that's played legato is listed chord by chord, and favoring makes it pure" {
  tab = after_playing(
    "C3 0–1040, E3 G3 0–540, F3 A3 500–1040, D3 B3 1000–1540, G3 1000–2000, C3 E3 1500–2000"
  )

  expect played(tab) == "C F G C" and score(tab) == "134"
  tab.click("Favor my chords")
  expect score(tab) == "0"
}

test "a short overlap parts two chords, a long one joins them, and taps and rolls stay whole" {
  (performance, list, error_score) = each(
    (e_to_am, "E Am", "134"),
    (c_to_am, "C Am", "134"),
    ("C3 E3 0–1500, G3 0–900, A3 500–1500", "Am7", "147"),
    ("C3 E3 G3 0–60, C3 1000–1700, E3 1300–1700, G3 1600–1700", "C C", "134"),
  )

  tab = after_playing(performance)
  expect played(tab) == list and score(tab) == error_score
}

test "a legato tune leaves no trace on a full list, or in the beats panel" {
  tab = open_page()
  for root in 0..12 { tab.click("{notes.name(root)} major") }
  wait(4s)
  expect score(tab) == "627"
  type_all(tab, strokes_of("C3 0–540, E3 500–1040, G3 1000–1500"))
  expect played(tab) == "C G D A E B F♯ C♯ G♯ E♭ B♭ F" and score(tab) == "627"
  expect beats(tab) == "F3–C4 F3–A3 A3–C4"
}

test "fingers on the screen are heard as typed keys are" {
  tab = open_page()
  for at, key in ["C3", "E3", "G3"] { tab.finger_down(key, 15.0, 66.0, finger: at + 1) }
  wait(500ms)
  tab.finger_down("A3", 15.0, 66.0, finger: 4)
  wait(100ms)
  tab.finger_up(finger: 3)
  wait(200ms)
  expect played(tab) == "C Am"
}

test "whatever she plays is listed and scored as if she had played it detached" {
  set_time_limit(120s)
  strokes = random_strokes(each(1, 2, 3, 4))
  meant = chords_of(detached(strokes))
  kept = meant[max(meant.size - 12, 0)..]

  tab = open_page()
  type_all(tab, strokes)
  expect played(tab) == kept.map(chord => chord.name()).join(" ")
  expect score(tab) == "{chords.score(Temperament.meantone.tuning(), kept)}"
}

test "the list never shows the overlap, and has settled 300 ms after the newer key" {
  tab = open_page()
  strokes = strokes_of("C3 E3 0–1500, G3 0–649, A3 500–1500")
  type_part(tab, strokes, 0, 500)
  always(() => played(tab) == "C" or played(tab) == "C Am", () => type_part(tab, strokes, 500, 800))
  expect played(tab) == "C Am" and beats(tab) == "E3–A3 C3–E3 C3–A3"
}

// What the page has come to, after a button is pressed in the middle of a performance.
fn after_pressing(button: Str, at: Int, strokes: [Stroke]) -> List<Text> {
  tab = open_page()
  type_part(tab, strokes, 0, at)
  tab.click(button)
  type_part(tab, strokes, at, 1600)
  outcome = [played(tab), score(tab), plates(tab), beats(tab), tab.texts(css("dialog p")).join("")]
  tab.close()
  outcome.list()
}

test "a button that's pressed while the list settles does what it would after detached playing" {
  set_time_limit(5m)
  button = each("Favor my chords", "Round the table", "Forget all", "Forget E", "D major")
  at = each(520, 600)
  strokes = strokes_of("E3 0–1000, G♯3 B3 0–540, A3 500–1000, C4 530–1000")
  expect after_pressing(button, at, strokes) == after_pressing(button, at, detached(strokes))
}

test "rounding asks if either the score that she sees or the one that's coming would rise" {
  // The first goes from C, at 134, to G♯. The second has no chord until C arrives.
  (performance, question) = each(
    ("C3 0–900, E3 G3 0–540, G♯3 E♭3 500–900", "fall from 691 to 369"),
    ("D3 0–540, C3 E3 G3 500–900", "rise from 134 to 369"),
  )

  tab = open_page()
  strokes = strokes_of(performance)
  type_part(tab, strokes, 0, 520)
  tab.click("Round the table")
  type_part(tab, strokes, 520, 1000)
  expect tab.has_text(role(:dialog), question) and plates(tab) == meantone
}

test "a chord that's still settling is remembered only if she played it with no piece in use" {
  set_time_limit(120s)
  tab = open_page()
  tab.type("My piece", "D")
  tab.focus("Use this piece")
  strokes = strokes_of(e_to_am)
  type_part(tab, strokes, 0, 520)
  tab.click("Use this piece")
  type_part(tab, strokes, 520, 1100)
  expect bars(tab) == "D 134"
  type_part(tab, strokes, 0, 520)
  tab.click("Put it away")
  type_part(tab, strokes, 520, 1100)
  expect played(tab) == "E Am"
}

test "favoring that's still waiting its turn goes by the chords, and not by a later piece" {
  set_time_limit(120s)
  tab = open_page()
  tab.type("My piece", "Ab")
  tab.focus("Use this piece")
  strokes = strokes_of(e_to_am)
  type_part(tab, strokes, 0, 520)
  for label in ["Favor my chords", "Use this piece"] { tab.click(label) }
  type_part(tab, strokes, 520, 1100)
  tab.click("Put it away")
  expect score(tab) == "0"
}

test "a transposition that waits its turn doesn't restart a built-in piece that she picks meanwhile" {
  tab = open_page()
  use_piece(tab, "D")
  tab.click("Play")
  wait(200ms)
  strokes = strokes_of(e_to_am)
  type_part(tab, strokes, 0, 520)
  tab.type("Transpose", "+2")
  tab.type("Piece", "La Folia (minor)")
  expect bars(tab) == "D 134"
  type_part(tab, strokes, 520, 1100)
  expect bars(tab) == "E 134" and plucked() == "D3 F♯3 A3 E3 G♯3 B3 A3 C4 C3 E♭4 G4 C5"
}
