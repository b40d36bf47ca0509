// One chord as she writes it, which is either a symbol such as "Am7/G" or a list such as "G-C-D".
import ./chords { Chord, Quality }
import ./spelling { Spelling }

pub type Written =
  | symbol(root: Spelling, suffix: Suffix, bass: Spelling?)
  | listed(bass: Spelling, upper: List<Spelling>, joiner: Text)

pub data Suffix { text: Text, fifths: List<Int> }

fn fifths_for(suffix: Str) -> List<Int>? {
  quality = Quality.all.first_where(it => it.suffix == suffix) else return fifths_for_other(suffix)
  chords.fifths(quality)
}

// She can write these too, though the page never names a chord by them.
table fifths_for_other(suffix: Str) -> List<Int>? {
  "dim"          => chords.fifths(:diminished)
  "aug"          => chords.fifths(:augmented)
  "°7" or "dim7" => chords.fifths(:diminished) + [-9]
  "m7b5"         => chords.fifths(:diminished) + [-2]
  else           => none
}

pub fn parse(word: Str) -> Written? { parse_symbol(word) else try parse_list(word) }

fn parse_symbol(word: Str) -> Written? {
  (head, tail) = word.cut('/')
  (root, text) = try spelling.parse_start(head)
  suffix = Suffix { text, fifths: try fifths_for(text) }
  bass = tail else return :symbol(root, suffix, none)
  :symbol(root, suffix, try spelling.parse(bass))
}

fn parse_list(word: Str) -> Written? {
  hyphenated = word.replace("·", "-")
  var found = List<Spelling>()
  for part in hyphenated.split('-') { found.push(try spelling.parse(part)) }
  if not 2 <= found.size <= 6 { return none }
  :listed(found[0], found[1..], if word.has('-') { "-" } else { "·" })
}

pub fn Written.name(self) -> Text {
  match self {
    :symbol(root, suffix, none) => spelling.name(root) + suffix.text
    :symbol(root, suffix, some(bass)) => "{spelling.name(root)}{suffix.text}/{spelling.name(bass)}"
    :listed(bass, upper, joiner) => ([bass] + upper).map(it => spelling.name(it)).join(joiner)
  }
}

pub fn Written.chord(self) -> Chord {
  match self {
    :symbol(root, suffix, given_bass) => {
      // The bass comes last, so if the chord has that note already, it's spelled from the root.
      bass = given_bass else root
      Chord.over(spelling.note(bass), suffix.fifths.map(it => spelling.above(root, it)) + [bass])
    }
    :listed(bass, upper, _) => Chord.over(spelling.note(bass), [bass] + upper)
  }
}

// Once it has moved, it has the table's names.
pub fn Written.transposed(self, semitones: Int) -> Written {
  if semitones == 0 { return self }
  match self {
    :symbol(root, suffix, bass) =>
      :symbol(raised(root, semitones), suffix, bass.map(it => raised(it, semitones)))
    :listed(bass, upper, joiner) =>
      :listed(raised(bass, semitones), upper.map(it => raised(it, semitones)), joiner)
  }
}

// A semitone is seven fifths, less some octaves.
fn raised(spelled: Spelling, semitones: Int) -> Spelling {
  spelling.at_table((spelled + 7 * semitones).floor_mod(12))
}
