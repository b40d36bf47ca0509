// The computer's keyboard as a harpsichord's. Its two lower rows are the octave below middle C, and
// its two upper rows go on from there.
import ./notes { KeyNumber, tenor_c }

const letters = "ZSXDCVGBHNJMQ2W3ER5T6Y7UI9O0P"

// `code` is the browser's name for a physical key, such as "KeyZ" or "Digit2".
pub fn key_for(code: Str) -> KeyNumber? {
  letter = code.strip_prefix("Key") else try code.strip_prefix("Digit")
  if letter.size != 1 { return none }
  KeyNumber.of(tenor_c + try letters.find(letter[0]))
}

pub fn letter_for(key: KeyNumber) -> Text {
  if letters.bytes.get(key - tenor_c) is some(letter) { "{Char(letter)}" } else { "" }
}

expect ["KeyZ", "Digit2", "KeyP", "KeyA", "KeyboardLayout", ""].map(code => key_for(code))
  == [48, 61, 76, none, none, none]

expect [47, 48, 60, 77].map(key => letter_for(key)) == ["", "Z", "Q", ""]
