// Whole sessions at the page, with its rules read back from the screen after every step.
import random
import test_tabs { BrowserTab, css, role }
import ./helpers { SilentStrings, open_page, point_at_ring, score, use_piece }
import ./rules/intervals { Interval, fifth, major_third }
import ./rules/notes { Direction, Note }
import ./rules/temperaments { Temperament }
import ./sound/strings { Strings }
import ./views/wording

with test_tabs, Strings = SilentStrings {}

// `locks` has the locked fifths, and any locked thirds that the ledger is showing.
data Shown { pitches: List<Int>, locks: List<Interval> }

fn Shown.width(self, interval: Interval) -> Int {
  @pitches[interval.top()] - @pitches[interval.root]
}

fn number(text: Str) -> Int {
  text.replace("−", "-").to_int() else panic("it isn't a whole number")
}

fn read_table(tab: BrowserTab) -> Shown {
  var shown = Shown { pitches: [], locks: [] }
  for note in 0..12 {
    seat = css("[aria-label='Pitch of {notes.name(note)}']")
    shown.pitches.push(number(tab.attribute(seat, "aria-valuenow") else ""))
    plate = css("[aria-label='Lock the plate {fifth(note).name()}']")
    if tab.attribute(plate, "aria-pressed") == "true" { shown.locks.push(fifth(note)) }
  }

  names = tab.texts(css(".ledger tr:has([aria-pressed=true]) td:first-child"))
  shown.locks += intervals.all.filter(it => it.kind != :fifth and names.has(it.name()))

  plates = tab.texts(css(".plate text")).map(text => number(text))
  expect plates == List.filled_by(12, root => shown.width(fifth(root)) - 60)
  expect tab.texts(css(".total")) == ["−720"]
  shown
}

test "clicking about at random never moves a locked interval" {
  set_time_limit(5m)
  tab = open_page()
  var before = read_table(tab), moves_under_lock = 0
  for _ in 0..120 {
    tab.run_random_steps(1)
    after = read_table(tab)
    kept = before.locks.filter(lock => after.locks.has(lock))
    expect kept.all(lock => after.width(lock) == before.width(lock))
    if not kept.is_empty() and after.pitches != before.pitches { moves_under_lock += 1 }
    before = after
  }

  expect moves_under_lock > 0
}

type Step =
  | lock_fifth(Note)
  | lock_third(Note)
  | make_pure(Note)
  | push_note(Note)
  | push_wolf
  | turn(Direction)
  | drag(Note, is_canceled: Bool)
  | pick(Temperament)
  | favor(chord: Note)
  | round(chord: Note, agrees: Bool)
  | use_piece(Note)
  | transpose(Int)
  | put_piece_away
  | undo
  | redo
  | reload

fn in_ledger(label: Str) -> Text { css(".ledger [aria-label='{label}']") }

fn take_step(tab: BrowserTab, step: Step) {
  match step {
    :lock_fifth(root) => tab.click("Lock the plate {fifth(root).name()}")
    :lock_third(root) => tab.click(in_ledger("Lock {major_third(root).name()}"))
    :make_pure(root) => {
      button = in_ledger("Make {major_third(root).name()} pure")
      if tab.is_enabled(button) { tab.click(button) }
    }
    :push_note(note) => tab.press_in("Pitch of {notes.name(note)}", "right")
    :push_wolf => if tab.count(css(".face.asleep")) == 0 { tab.press_in("The wolf", "left") }
    :turn(direction) => {
      plates = tab.texts(css(".plate text"))
      tab.click("Turn {direction.name}")
      expect tab.texts(css(".plate text")).sorted() == plates.sorted()
    }
    :drag(note, is_canceled) => {
      tab.hover("Pitch of {notes.name(note)}")
      tab.pointer_down()
      point_at_ring(tab, 30.0 * F64(note) + 13.0)
      if is_canceled { tab.press("escape") }
      tab.pointer_up()
    }
    :pick(temperament) => {
      figures = tab.texts(css(".figure"))
      tab.click(temperament.label)
      expect score(tab) == (figures.get(Int(temperament)) else "–")
    }
    :favor(chord) => play_and_retune(tab, chord, "Favor my chords")
    :round(chord, agrees) => {
      play_and_retune(tab, chord, "Round the table")
      if tab.count(role(:dialog)) == 1 { answer(tab, agrees) }
    }
    :use_piece(root) => use_piece(tab, "{notes.name(root)}7 Am Am Db/F")
    :transpose(steps) => if tab.is_visible("Transpose") {
      tab.type("Transpose", wording.signed(steps))
    }
    :put_piece_away => if tab.is_enabled("Put it away") { tab.click("Put it away") }
    :undo => tab.press("ctrl+z")
    :redo => tab.press("ctrl+shift+z")
    :reload => {
      tab.reload()
      tab.click("The major thirds")
    }
  }
}

fn play_and_retune(tab: BrowserTab, chord: Note, button: Str) {
  tab.click("{notes.name(chord)} major")
  before = number(score(tab))
  tab.click(button)
  expect number(score(tab)) <= before
}

fn answer(tab: BrowserTab, agrees: Bool) {
  (question, before) = (tab.texts(css("dialog p"))[0], score(tab))
  tab.click(if agrees { "Round it anyway" } else { "Keep my tuning" })
  expect if agrees {
    question.ends_with("would rise from {before} to {score(tab)}.")
  } else {
    score(tab) == before
  }
}

// A session is too slow to generate by the hundred, so each of a few has every kind of step.
fn shuffled_steps(seed: u64) -> List<Step> {
  var rng = random.new(seed), steps = List<Step>()
  for turn in 0..4 {
    seats = List.filled_by(7, _ => Note(rng.below(12)))
    steps += [
      :lock_fifth(seats[0]),
      :lock_third(seats[1]),
      :make_pure(seats[2]),
      :push_note(seats[3]),
      :push_wolf,
      :turn(Direction.all[turn % 2]),
      :drag(seats[6], false),
      :drag(seats[6], true),
      :pick(Temperament.all[rng.below(Temperament.all.size)]),
      :favor(seats[4]),
      :round(seats[5], turn % 2 == 0),
      :use_piece(Note(rng.below(12))),
      :transpose(rng.below(13) - 6),
      :put_piece_away,
      :undo,
      :redo,
      :reload,
    ]
  }

  rng.shuffle(edit steps)
  steps
}

test "whatever she does, the locks hold, and a retuning raises the score only if she agrees" {
  set_time_limit(5m)

  // This is meantone, with G–D and C–E locked.
  tab = open_page(address: "/?tuning=315.210.105.0.-105.-210.-315.-420.-525.630.525.420.1.12")
  tab.click("The major thirds")
  var before = read_table(tab)
  expect before.locks == [fifth(1), major_third(0)]
  for step in shuffled_steps(each(1, 2, 3)) {
    take_step(tab, step)
    after = read_table(tab)
    expect before.locks.all(lock => after.width(lock) == before.width(lock))
    toggled = intervals.all.filter(it => before.locks.has(it) != after.locks.has(it))
    match step {
      :lock_fifth(root) => expect toggled == [fifth(root)]
      :lock_third(root) => expect toggled == [major_third(root)]
      :undo | :redo => expect toggled.size <= 1
      :reload | :drag(_, true) | :use_piece(_) | :transpose(_) | :put_piece_away =>
        expect after == before
      else => expect toggled.is_empty()
    }

    before = after
  }
}
