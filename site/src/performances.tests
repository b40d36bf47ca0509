// Performances on the keyboard, for the tests of how they're heard.
import random
import test_tabs { BrowserTab, wait }
import ./rules/chords { Chord }
import ./rules/notes { KeyNumber, highest_key, lowest_key }
import ./rules/typing

// A key goes down and comes up, at these milliseconds.
pub data Stroke { key: KeyNumber, down: Int, up: Int }

fn key_named(name: Str) -> KeyNumber {
  for key in lowest_key..=highest_key {
    if notes.key_name(key) == name { return key }
  }

  panic("no key has that name")
}

// Reads a performance such as "C3 0–1040, E3 G3 0–540".
pub fn strokes_of(performance: Str) -> List<Stroke> {
  var strokes = List<Stroke>()
  for part in performance.split(',') {
    (names, some(span)) = part.trim().cut_last(' ') else panic("there are no times")
    [down, up] = span.split_text("–").list().filter_map(it => it.to_int()) else panic("bad times")
    for name in names.words() { strokes.push(Stroke { key: key_named(name), down, up }) }
  }

  strokes
}

pub data Motion { at: Int, is_down: Bool, key: KeyNumber }

// A key that comes up just as another goes down doesn't overlap it.
pub fn motions_of(strokes: [Stroke]) -> List<Motion> {
  downs = strokes.map(it => Motion { at: it.down, is_down: true, key: it.key })
  ups = strokes.map(it => Motion { at: it.up, is_down: false, key: it.key })
  (downs + ups).sorted_by(it => (it.at, it.is_down))
}

// Eight white keys, each struck a few times. The times often tie, or just miss 150 ms apart.
pub fn random_strokes(seed: u64) -> List<Stroke> {
  var rng = random.new(seed), strokes = List<Stroke>()
  keys: List<KeyNumber> = [48, 50, 52, 53, 55, 57, 59, 60]
  for key in keys {
    var beat = 0
    for _ in 0..5 {
      down = beat + rng.below(16)
      up = down + 1 + rng.below(10)
      strokes.push(Stroke { key, down: 50 * down + rng.below(2), up: 50 * up + rng.below(2) })
      beat = up + 1
    }
  }

  strokes
}

// The rule for legato, worked out with the whole performance in hand.
pub fn detached(strokes: [Stroke]) -> List<Stroke> {
  strokes.map(older => {
    successors = strokes.filter(newer => {
      overlap = older.up - newer.down
      0 < overlap < 150 and newer.down - older.down >= 150 and newer.up - older.up >= 150
    })

    Stroke { ..older, up: successors.map(newer => newer.down).min() else older.up }
  })
}

// The chords of a detached performance, each of which grows until a key is let go.
pub fn chords_of(strokes: [Stroke]) -> List<Chord> {
  var found = List<Chord>(), keys = List<KeyNumber>(), is_growing = false
  for motion in motions_of(strokes) {
    if not motion.is_down {
      keys.retain(key => key != motion.key)
      is_growing = false
      continue
    }

    keys.push(motion.key)
    if (Chord { keys }).intervals().is_empty() { continue }
    if is_growing { _ = found.pop() }
    found.push(Chord { keys })
    is_growing = true
  }

  found
}

// Types the part of a performance that falls between two times.
pub fn type_part(tab: BrowserTab, strokes: [Stroke], from: Int, to: Int) {
  var now = from
  for motion in motions_of(strokes).filter(it => from <= it.at < to) {
    wait(Duration.from_ms(motion.at - now))
    now = motion.at
    letter = typing.letter_for(motion.key).lower_ascii()
    if motion.is_down { tab.key_down(letter) } else { tab.key_up(letter) }
  }

  wait(Duration.from_ms(to - now))
}

pub fn type_all(tab: BrowserTab, strokes: [Stroke]) {
  type_part(tab, strokes, 0, (strokes.map(it => it.up).max() else 0) + 1)
}
