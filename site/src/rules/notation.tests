fn sounds(word: Str) -> Text {
  chord = parse(word)?.chord() else return "nothing"
  chord.keys.map(key => chord.key_name(key)).join(" ")
}

test "a symbol is spelled from its root, and a list as it's written" {
  (word, keys) = each(
    ("Ab", "A♭3 C4 E♭4"),
    ("Bbm7b5", "B♭3 D♭4 F♭4 A♭4"),
    ("Cb", "C♭4 E♭4 G♭4"),
    ("B#5", "B♯2 G3"),
    ("D♯", "D♯3 G3 A♯3"),
    ("Cdim7", "C3 E♭3 G♭3 A3"),
    ("C#dim7/G", "G3 B♭3 C♯4 E4"),
    ("C/A#", "A♯3 C4 E4 G4"),
    ("F#/Bb", "A♯3 C♯4 F♯4"),
    ("Ab-F-B-C-D", "A♭3 B3 C4 D4 F4"),
    ("F♯·B♭-F♯", "F♯3 B♭3"),
  )

  expect sounds(word) == keys
}

test "a bar is named as she wrote it, with proper sharps and flats" {
  words = ["Bbb", "Eb7", "C#dim7/Gb", "C°7", "Bbm7b5", "Ab-F-B", "C·E#·A"]
  expect words.filter_map(word => parse(word)?.name())
    == ["E♭7", "C♯dim7/G♭", "C°7", "B♭m7b5", "A♭-F-B", "C·E♯·A"]
}

test "anything else is no chord" {
  symbols = "H7 am CM C## C#b C6 Csus4 Cm7♭5 Cmm 7 ♯ /C C/ C/e C/Em C/E/G C, É"
  lists = "C- -C C--E Cm-G C-E/G C–E C-D-E-F-G-A-B"
  for word in "{symbols} {lists}".words() { expect parse(word) is none }
  expect parse("") is none
}

// These count in semitones, and know nothing of fifths.
const letters: List<(Text, Int)> = [
  ("C", 0), ("D", 2), ("E", 4), ("F", 5), ("G", 7), ("A", 9), ("B", 11),
]

const accidentals: List<(Text, Int)> = [("", 0), ("♯", 1), ("#", 1), ("♭", -1), ("b", -1)]

const all_notes: List<(Text, Int)> =
  letters.flat_map(letter => accidentals.map(sign => (letter.0 + sign.0, letter.1 + sign.1)))

const suffixes: List<(Text, List<Int>)> = [
  ("", [0, 4, 7]), ("m", [0, 3, 7]), ("5", [0, 7]), ("°", [0, 3, 6]), ("dim", [0, 3, 6]),
  ("+", [0, 4, 8]), ("aug", [0, 4, 8]), ("sus", [0, 5, 7]), ("7", [0, 4, 7, 10]),
  ("m7", [0, 3, 7, 10]), ("maj7", [0, 4, 7, 11]), ("°7", [0, 3, 6, 9]), ("dim7", [0, 3, 6, 9]),
  ("m7b5", [0, 3, 6, 10]),
]

// Whether the word sounds just these notes, with the first of them lowest.
fn has_just(word: Str, semitones: [Int]) -> Bool {
  keys = parse(word)?.chord().keys else return false
  heard = keys.sorted().map(key => key % 12)
  wanted = semitones.map(step => step.floor_mod(12))
  heard[0] == wanted[0] and heard.all(it => wanted.has(it)) and wanted.all(it => heard.has(it))
}

test "every symbol sounds all its notes, with the bass lowest" {
  (suffix, steps) = each(suffixes)
  for (name, root) in all_notes {
    semitones = steps.map(step => root + step)
    expect has_just(name + suffix, semitones)
    expect all_notes.all(bass => has_just("{name}{suffix}/{bass.0}", [bass.1] + semitones))
  }
}

test "a list of two to six notes sounds them all, with the first lowest" (draws: [u8; 6]) {
  picked = draws[..each(2..=6)].map(draw => all_notes[Int(draw) % all_notes.size])
  expect has_just(picked.map(it => it.0).join(each("-", "·")), picked.map(it => it.1))
}
