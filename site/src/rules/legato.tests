import ../performances { Motion, Stroke, detached, motions_of, random_strokes, strokes_of }

// Plays through a queue, asking it at every millisecond, and gives the keys that it has down after
// each press, with "|" wherever some are let go.
fn hear(motions: [Motion]) -> Text {
  start = Clock.monotonic()
  var queue = Queue<Int>(), heard = "", done = 0
  for ms in 0..(motions.last()?.at else 0) + 300 {
    now = start + Duration.from_ms(ms)
    loop {
      while queue.next(now) is some(event) {
        write(edit heard, event is :press(_, _), queue.keys_down())
      }

      motion = motions.get(done) else break
      if motion.at > ms { break }
      finger = Finger.tapping(motion.key)
      queue.add(if motion.is_down { :press(finger, motion.key) } else { :lift(finger) }, now)
      done += 1
    }
  }

  heard.trim()
}

fn write(edit heard: Text, is_down: Bool, keys: [KeyNumber]) {
  if is_down {
    heard.add(" " + keys.sorted().map(key => notes.key_name(key)).join(""))
  } else if not heard.ends_with("|") {
    heard.add(" |")
  }
}

// The same account of a performance, with no rule for legato.
fn as_written(strokes: [Stroke]) -> Text {
  var keys = List<KeyNumber>(), heard = ""
  for motion in motions_of(strokes) {
    if motion.is_down { keys.push(motion.key) } else { keys.retain(key => key != motion.key) }
    write(edit heard, motion.is_down, keys)
  }

  heard.trim()
}

fn heard_in(performance: Str) -> Text { hear(motions_of(strokes_of(performance))) }

test heard_in {
  "C3 0–299, E3 150–449"             => "C3 | E3 |"
  "C3 0–300, E3 150–450"             => "C3 C3E3 |"
  "C3 0–299, E3 150–448"             => "C3 C3E3 |"
  "C3 0–298, E3 149–449"             => "C3 C3E3 |"
  "C3 0–900, E3 500–540"             => "C3 C3E3 |"
  "C3 0–540, E3 500–560, G3 500–900" => "C3 | E3 E3G3 |"
  "C3 0–540, E3 500–900, G3 560–900" => "C3 | E3 E3G3 |"
  "C3 0–660, E3 500–900, G3 520–900" => "C3 C3E3 | E3G3 |"
  "C3 0–540, E3 500–900, C3 560–900" => "C3 | E3 C3E3 |"
}

test "any performance is heard just as its detached version is written" (seed: u64) {
  strokes = random_strokes(seed)
  expect hear(motions_of(strokes)) == as_written(detached(strokes))
}

test "a key that comes up in the same millisecond as the next goes down is legato too" {
  motions = [(0, true, 48), (500, true, 52), (500, false, 48), (900, false, 52)]
  expect hear(motions.map(it => Motion { at: it.0, is_down: it.1, key: KeyNumber(it.2) }))
    == "C3 | E3 |"
}
