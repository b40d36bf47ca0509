// The names that a musician gives the twelve notes, which tell A♯ from B♭.
import ./notes { KeyNumber, Note }

// How many fifths above C a name is. They run from F♭ to B♯, so none has a double sharp or flat.
pub type Spelling = Int where -8 <= it <= 12

const letters = "FCGDAEB"

pub fn note(spelled: Spelling) -> Note { spelled.floor_mod(12) }

// The name that a note has at the table.
pub fn at_table(seat: Note) -> Spelling {
  claim note(result) == seat

  if seat <= 8 { seat } else { seat - 12 }
}

// A note that would need a double sharp or flat takes the table's name.
pub fn above(root: Spelling, fifths: Int) -> Spelling {
  claim note(result) == (root + fifths).floor_mod(12)

  Spelling.of(root + fifths) else at_table((root + fifths).floor_mod(12))
}

// This is -1 for a flat.
fn sharps(spelled: Spelling) -> Int { (spelled + 1).floor_div(7) }

pub fn name(spelled: Spelling) -> Text {
  "{Char(letters[(spelled + 1).floor_mod(7)])}{["♭", "", "♯"][sharps(spelled) + 1]}"
}

// The octave goes with the letter, so middle C is also B♯3.
pub fn key_name(key: KeyNumber, spelled: Spelling) -> Text {
  "{name(spelled)}{(key - sharps(spelled)) / 12 - 1}"
}

// Reads the note that a word begins with, and also gives the rest of the word.
pub fn parse_start(word: Str) -> (Spelling, Str)? {
  natural = (try letters.find(try word.bytes.first())) - 1
  rest = word[1..]
  for (sign, fifths) in [("♯", 7), ("#", 7), ("♭", -7), ("b", -7)] {
    if rest.strip_prefix(sign) is some(after) { return (natural + fifths, after) }
  }

  (natural, rest)
}

pub fn parse(word: Str) -> Spelling? {
  (spelled, rest) = try parse_start(word)
  if rest.is_empty() { spelled } else { none }
}

expect List.filled_by(21, at => name(at - 8)).join(" ")
  == "F♭ C♭ G♭ D♭ A♭ E♭ B♭ F C G D A E B F♯ C♯ G♯ D♯ A♯ E♯ B♯"

expect [key_name(60, 12), key_name(59, -7), key_name(58, 10)] == ["B♯3", "C♭4", "A♯3"]

test "a key that's spelled as at the table has its usual name" {
  key = each(notes.lowest_key..=notes.highest_key)
  scale = ["C", "C♯", "D", "E♭", "E", "F", "F♯", "G", "G♯", "A", "B♭", "B"]
  expect key_name(key, at_table(notes.of_key(key))) == "{scale[key % 12]}{key / 12 - 1}"
}
