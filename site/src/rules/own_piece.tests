fn names(text: Str) -> Text { OwnPiece.parse(text).bars().map(bar => bar.name).join(" ") }

expect names("| C|F ||\tG\r\n\u{a0}C |") == "C F G C"
expect OwnPiece.parse("C ".repeat(200)).bars().size == 200

test "a refusal gives the first bad word and its bar, or the limit" {
  expect names("C H7 G am") fails Refusal.unreadable("H7", 2)
  expect names("C | G | C-D | H") fails Refusal.no_interval("C-D", 3)
  expect names("C-C") fails Refusal.no_interval("C-C", 1)
  expect names(each("", " |\n| ")) fails Refusal.no_bars
  expect names("C ".repeat(201)) fails Refusal.too_many_bars
  expect names("C ".repeat(199) + "c C") fails Refusal.unreadable("c", 200)
}

test "a fifth or a third may be inverted, or spelled as another interval" {
  expect names("C-F C-A C-D#") == "C-F C-A C-D♯"
}

const scraps: List<Text> = ["C", "D", " E", "|B", "b", "♯", "m", "7", "°", "/", "-", "·", "é"]

test "a jumble is either refused or has something to score in every bar" (draws: [u8; 4]) {
  text = "C" + draws[..each(1..=4)].map(draw => scraps[Int(draw) % scraps.size]).join("")
  piece = OwnPiece.parse(text) catch _ { return }
  expect piece.bars().all(bar => not bar.chord.intervals().is_empty())
}

fn transposed(text: Str, semitones: Transposition) -> List<Bar> {
  var piece = OwnPiece.parse(text)
  piece.transposition = semitones
  piece.bars()
}

test "transposed bars have the table's names, and a symbol is still spelled from its root" {
  bars = transposed("G/B Abm7b5 G-B-E Db", -1)
  expect bars.map(bar => bar.name) == ["F♯/B♭", "Gm7b5", "F♯-B♭-E♭", "C"]
  expect bars.map(bar => bar.chord.keys.map(key => bar.chord.key_name(key)).join(" "))
    == ["A♯3 C♯4 F♯4", "G3 B♭3 D♭4 F4", "F♯3 B♭3 E♭4", "C3 E3 G3"]
}

test "transposing moves every key alike, and each bar's name still says what it sounds" {
  text = "C Cb B#maj7/B Bmaj7 Fbdim7/E# C-B-G B-Bb-D-E#-G-A"
  semitones = each(-6..=6)
  for at, bar in transposed(text, semitones) {
    expect bar.chord.keys == transposed(text, 0)[at].chord.keys.map(key => key + semitones)
    expect transposed(bar.name, 0)[0].chord.notes() == bar.chord.notes()
  }
}
