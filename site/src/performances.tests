// Performances on the keyboard, for the tests of how they're heard.
import test_tabs { BrowserTab, open_tab, wait }
import ./rules/notes { KeyNumber, highest_key, lowest_key }
import ./rules/typing

// A key goes down and comes up, at these milliseconds.
pub data Stroke { key: KeyNumber, down: Int, up: Int }

fn key_named(name: Str) -> KeyNumber {
  for key in lowest_key..=highest_key {
    if notes.key_name(key) == name { return key }
  }

  panic("no key has that name")
}

// Reads a performance such as "C3 0–1040, E3 G3 0–540".
pub fn strokes_of(performance: Str) -> List<Stroke> {
  var strokes = List<Stroke>()
  for part in performance.split(',') {
    (names, some(span)) = part.trim().cut_last(' ') else panic("there are no times")
    [down, up] = span.split_text("–").list().filter_map(it => it.to_int()) else panic("bad times")
    for name in names.words() { strokes.push(Stroke { key: key_named(name), down, up }) }
  }

  strokes
}

pub data Motion { at: Int, is_down: Bool, key: KeyNumber }

// A key that comes up just as another goes down doesn't overlap it.
pub fn motions_of(strokes: [Stroke]) -> List<Motion> {
  downs = strokes.map(it => Motion { at: it.down, is_down: true, key: it.key })
  ups = strokes.map(it => Motion { at: it.up, is_down: false, key: it.key })
  (downs + ups).sorted_by(it => (it.at, it.is_down))
}

pub fn open_to_play() -> BrowserTab {
  tab = open_tab("/")
  tab.set_frame_rate(1)
  tab
}

// Types the part of a performance that falls between two times.
pub fn type_part(tab: BrowserTab, strokes: [Stroke], from: Int, to: Int) {
  var now = from
  for motion in motions_of(strokes).filter(it => from <= it.at < to) {
    wait(Duration.from_ms(motion.at - now))
    now = motion.at
    letter = typing.letter_for(motion.key).lower_ascii()
    if motion.is_down { tab.key_down(letter) } else { tab.key_up(letter) }
  }

  wait(Duration.from_ms(to - now))
}

pub fn type_all(tab: BrowserTab, strokes: [Stroke]) {
  type_part(tab, strokes, 0, (strokes.map(it => it.up).max() else 0) + 1)
}
