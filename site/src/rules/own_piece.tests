fn names(text: Str) -> Text { OwnPiece.parse(text).bars().map(bar => bar.name).join(" ") }

expect names("| C|F ||\tG\r\n\u{a0}C |") == "C F G C"
expect OwnPiece.parse("C ".repeat(200)).bars().size == 200

test "a refusal gives the first bad word and its bar, or the limit" {
  expect names("C H7 G am") fails Refusal.unreadable("H7", 2)
  expect names("C | G | C-D | H") fails Refusal.no_interval("C-D", 3)
  expect names("C-C") fails Refusal.no_interval("C-C", 1)
  expect names(each("", " |\n| ")) fails Refusal.no_bars
  expect names("C ".repeat(201)) fails Refusal.too_many_bars
  expect names("C ".repeat(199) + "c C") fails Refusal.unreadable("c", 200)
}

test "a fifth or a third may be inverted, or spelled as another interval" {
  expect names("C-F C-A C-D#") == "C-F C-A C-D♯"
}

const scraps: List<Text> = ["C", "D", " E", "|B", "b", "♯", "m", "7", "°", "/", "-", "·", "é"]

test "a jumble is either refused or has something to score in every bar" (draws: [u8; 4]) {
  text = "C" + draws[..each(1..=4)].map(draw => scraps[Int(draw) % scraps.size]).join("")
  piece = OwnPiece.parse(text) catch _ { return }
  expect piece.bars().all(bar => not bar.chord.intervals().is_empty())
}
