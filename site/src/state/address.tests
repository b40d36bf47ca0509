import random
import test_tabs { BrowserTab, css, open_tab, wait }
import ../helpers {
  SilentStrings, bars, equal, meantone, open_in_equal_temperament, open_page, open_with_piece,
  picked, plates, played, pull, score, story, use_piece,
}
import ../sound/strings { Strings }

with test_tabs, Strings = SilentStrings {}

test "the tuning and its locks survive a reload" {
  tab = open_in_equal_temperament()
  tab.click("Lock the plate D–A")
  wait(400ms)
  tab.reload()
  expect plates(tab) == equal and tab.attribute("Lock the plate D–A", "aria-pressed") == "true"
}

test "a copied link has the very latest change" {
  tab = open_in_equal_temperament()
  tab.click("Lock the plate D–A")
  tab.click("Copy a link to this tuning")
  expect (tab.copied() else "").ends_with("/?tuning=0.0.0.0.0.0.0.0.0.0.0.0.2")
}

test "a damaged link opens in meantone, and says so" {
  tab = open_tab("/?tuning=0.0.0")
  expect plates(tab) == meantone and tab.has_text(css(".toast"), "couldn’t be read")
}

test "a run of arrow keys survives a reload that comes straight after it" {
  tab = open_in_equal_temperament()
  for _ in 0..10 {
    wait(200ms)
    tab.press_in("Pitch of G", "right")
  }

  tab.reload()
  expect plates(tab) == "+90 −210" + " −60".repeat(10)
}

test "a reload or a friend gets the text in use, its transposition, its bars and its score" {
  tab = open_with_piece("Ab Db Eb7 Ab")
  tab.type("Transpose", "+4")
  tab.type("My piece", "not used")
  tab.click("Copy a link to this tuning")
  query = (tab.copied() else "").cut('?').1 else ""
  opened = if each(true, false) { open_tab("/?{query}", browser: "friend") } else { tab }
  opened.reload()
  expect opened.value("My piece") == "Ab Db Eb7 Ab" and opened.value("Transpose") == "4"
  expect bars(opened) == "C 134 F 134 G7 142 C 134" and score(opened) == "137"
  opened.type("Transpose", "0")
  expect bars(opened).starts_with("A♭ 968")
}

test "every sign that she can write comes back from the address" {
  set_time_limit(120s)
  text = " C+ F#/A♯ |\n\tB♭°7  " + "F♯·A♯·C♯·E♭·G♯·B♭ ".repeat(197)
  tab = open_with_piece(text)
  tab.type("Transpose", "−6")
  before = bars(tab)
  tab.reload()
  expect tab.value("My piece") == text and bars(tab) == before
}

test "a piece that's put away leaves the address" {
  tab = open_with_piece("C")
  tab.click("Put it away")
  expect not tab.address().has('#')
  tab.reload()
  expect bars(tab) == ""
}

test "on a phone, a new address moves neither the page nor the focus" {
  tab = open_with_piece("C")
  tab.resize(390, 700)
  tab.focus("Transpose")
  before = tab.bounding_box("Transpose")
  tab.press("down")
  expect tab.address().ends_with("&transpose=1") and tab.is_focused("Transpose")
  expect tab.bounding_box("Transpose") == before
}

const equal_link = "/?tuning=0.0.0.0.0.0.0.0.0.0.0.0"

test "an old link opens with no piece and no complaint" {
  tab = open_tab(equal_link + each("", "#top"))
  expect plates(tab) == equal and score(tab) == "–" and tab.count(css(".toast")) == 0
}

test "a link whose piece can't be read says so, and still opens its tuning" {
  set_time_limit(120s)
  piece = each("C%20H7&transpose=0", "C%20G", "C&transpose=7", "C%E2%9&transpose=0", "")
  tab = open_tab("{equal_link}#piece={piece}")
  expect plates(tab) == equal and bars(tab) == ""
  expect tab.is_visible("That link’s piece couldn’t be read.")
}

test "a link whose tuning can't be read still opens its piece" {
  tab = open_tab("/?tuning=0#piece=Am&transpose=0")
  expect bars(tab) == "Am 134" and tab.has_text(css(".toast"), "tuning couldn’t be read")
}

test "a link that differs only in its piece opens as it's written" {
  tab = open_tab("{equal_link}#piece=C&transpose=0")
  tab.click("Vallotti")
  (fragment, listed) = each(("piece=Am&transpose=2", "Bm 369"), ("", ""))
  tab.visit("{equal_link}#{fragment}")
  wait(400ms)
  expect plates(tab) == equal and bars(tab) == listed
}

const vallotti_link = "/?tuning=180.120.60.0.-60.-120.-60.0.60.120.180.240"
const friends_link = vallotti_link + "#piece=C%20F%20G&transpose=0"

fn bar_names(tab: BrowserTab) -> Text { tab.texts(css(".bar b")).join(" ") }

test "Back and Forward bring back her piece and her friend's, each in its own tuning" {
  set_time_limit(120s)
  tab = open_with_piece("Ab Db Eb7 Ab")
  tab.click("Vallotti")
  expect score(tab) == "466"
  wait(1s)
  tab.visit(friends_link)
  tab.click("Turn clockwise")
  expect score(tab) == "224"
  wait(each(1s, 100ms))
  tab.back()
  expect picked(tab) == ["Vallotti"] and bar_names(tab) == "A♭ D♭ E♭7 A♭" and score(tab) == "466"
  tab.forward()
  expect bar_names(tab) == "C F G" and score(tab) == "224"
  expect story(tab) == "Vallotti, turned 1 seat clockwise."
  tab.back()
  tab.click("Turn clockwise")
  tab.reload()
  expect bar_names(tab) == "A♭ D♭ E♭7 A♭" and score(tab) == "528"
}

test "Back takes away a friend's piece, if she had none" {
  tab = open_page()
  tab.click("Vallotti")
  wait(1s)
  tab.visit(friends_link)
  tab.click("Turn clockwise")
  wait(1s)
  tab.back()
  expect picked(tab) == ["Vallotti"] and bars(tab) == ""
}

test "a link that she left just after a change opens as it's written, and Back has the change" {
  set_time_limit(120s)
  (address, name) = each((vallotti_link, "Vallotti"), ("/", "Quarter-comma meantone"))
  tab = open_page(address: address)
  tab.click("Turn clockwise")
  wait(150ms)
  tab.visit(equal_link)
  wait(3s)
  tab.visit(address)
  wait(1s)
  expect picked(tab) == [name] and tab.address() == address
  tab.back()
  tab.back()
  expect story(tab) == "{name}, turned 1 seat clockwise."
}

test "a reload keeps her latest change though the tab's storage has filled up" {
  tab = open_in_equal_temperament()
  tab.set_storage_full(true)
  tab.click("Lock the plate D–A")
  tab.reload()
  expect plates(tab) == equal and tab.count(css(".padlock")) == 1
}

test "a copied link has her piece if it's in use, and the page says which it copied" {
  tab = open_tab(vallotti_link)
  tab.click("Copy a link to this tuning")
  expect tab.is_visible("Copied a link to this tuning.")
  use_piece(tab, "F# Bbm")
  tab.type("Transpose", "−2")
  expect bar_names(tab) == "E G♯m" and score(tab) == "518"
  tab.click("Copy a link to this tuning")
  expect tab.is_visible("Copied a link to this tuning and your piece.")
  expect (tab.copied() else "").ends_with(vallotti_link + "#piece=F%23%20Bbm&transpose=-2")
}

test "a link that gives one lock twice has it once" {
  tab = open_tab(equal_link + ".2.2")
  expect tab.attribute("Lock the plate D–A", "aria-pressed") == "true"
  expect tab.count(css(".padlock")) == 1 and tab.count(css(".toast")) == 0
  tab.click("Lock the plate D–A")
  wait(1s)
  expect tab.count(css(".padlock")) == 0 and tab.address() == equal_link
}

test "a link to the work that's showing keeps her chords and Undo, and a reload doesn't" {
  tab = open_tab("/")
  for label in ["C major", "Vallotti"] { tab.click(label) }
  wait(1s)
  expect score(tab) == "213"
  tab.visit(tab.address() + "#top")
  expect played(tab) == "C" and tab.is_enabled("Undo")
  tab.reload()
  expect picked(tab) == ["Vallotti"] and played(tab) == "" and score(tab) == "–"
  expect tab.is_disabled("Undo")
}

test "the address follows a drag only once she lets go" {
  tab = open_tab(vallotti_link)
  pull(tab, 90.0, 90.0 + 160.0 / 60.0)
  wait(1s)
  expect plates(tab).starts_with("−120 −120 +40 −280") and tab.address() == vallotti_link
  tab.pointer_up()
  wait(1s)
  expect tab.address() == "/?tuning=180.120.60.160.-60.-120.-60.0.60.120.180.240"
}

type Step = push_note | lock | undo | pause | reload | open_link | use_piece | transpose | put_away

fn shown(tab: BrowserTab) -> (Text, Int, Text) {
  (plates(tab), tab.count(css(".padlock")), bars(tab))
}

// A session is too slow to generate by the hundred, so this draws a few long ones.
test "a reload at any moment loses nothing, and the address soon catches up" {
  set_time_limit(5m)
  var rng = random.new(each(1, 2, 3, 4))
  tab = open_page()
  for turn in 0..36 {
    before = shown(tab)
    match Step.all[rng.below(Step.all.size)] {
      :push_note => tab.press_in("Pitch of G", "right")
      :lock => tab.click("Lock the plate G–D")
      :undo => tab.press("ctrl+z")
      :use_piece => use_piece(tab, "Ab ".repeat(turn % 3 + 1))
      :transpose => if tab.is_visible("Transpose") { tab.type("Transpose", "+{turn % 6 + 1}") }
      :put_away => if tab.is_enabled("Put it away") { tab.click("Put it away") }
      :pause => wait(200ms)
      :reload => {
        tab.reload()
        expect shown(tab) == before
      }
      :open_link => {
        // Each link has its own pitch, since going to the same address again is a reload.
        tab.visit("/?tuning={List.filled(12, "{turn}").join(".")}")
        expect shown(tab) == (equal, 0, "")
      }
    }
  }

  wait(400ms)
  expect shown(open_tab(tab.address(), browser: "friend")) == shown(tab)
}

// What a tab's history should be: each place that she has been, as she left it.
data Trail { places: List<(Text, Int, Text)>, at: Int = 0 }

type Move = change | pause | reload | back | forward | open_old_link | open_near_link

fn change(tab: BrowserTab, choice: Int) {
  match choice {
    0 => tab.click("Lock the plate G–D")
    1 => use_piece(tab, "Ab Db")
    2 if tab.is_visible("Transpose") => tab.type("Transpose", "+3")
    3 if tab.is_enabled("Put it away") => tab.click("Put it away")
    else => tab.press_in("Pitch of A", "right")
  }
}

// A link says whatever it opens in a browser that has never seen the page.
fn meaning_of(address: Str) -> (Text, Int, Text) {
  stranger = open_tab(address, browser: "stranger")
  meaning = shown(stranger)
  stranger.close()
  meaning
}

test "wherever she goes, each place is as she left it, and each link opens just what it says" {
  set_time_limit(5m)
  var rng = random.new(each(1, 2, 3, 4))
  tab = open_page(address: vallotti_link)
  var trail = Trail { places: [shown(tab)] }, addresses = List<Text>()
  var moves = List.filled_by(49, at => Move.all[at % Move.all.size]) + List.filled(14, Move.change)
  rng.shuffle(edit moves)
  for move in moves {
    addresses.push(tab.address())
    match move {
      :change => {
        change(tab, rng.below(6))
        trail.places[trail.at] = shown(tab)
      }
      :pause => wait(400ms)
      :reload => tab.reload()
      :back => if trail.at > 0 {
        tab.back()
        trail.at -= 1
      }
      :forward => if trail.at < trail.places.size - 1 {
        tab.forward()
        trail.at += 1
      }
      :open_old_link | :open_near_link => {
        // A browser goes to a near link, and back from it, without loading the page.
        fragment = ["top", "piece=C%20F&transpose=0", "piece=Am&transpose=2"][rng.below(3)]
        near = "{tab.address().cut('#').0}#{fragment}"
        address = if move == :open_near_link { near } else { addresses[rng.below(addresses.size)] }

        // Browsers differ on whether the present address makes a new place in the history.
        if address == tab.address() { continue }
        tab.visit(address)
        trail.at += 1
        trail.places.truncate(trail.at)
        trail.places.push(meaning_of(address))
      }
    }

    expect shown(tab) == trail.places[trail.at]
  }
}
