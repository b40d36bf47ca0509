import random
import test_tabs { BrowserTab, css, open_tab, wait }
import ../helpers {
  SilentStrings, bars, equal, meantone, open_in_equal_temperament, open_page, open_with_piece,
  picked, plates, played, pull, score, story, use_piece,
}
import ../sound/strings { Strings }

with test_tabs, Strings = SilentStrings {}

test "the tuning and its locks survive a reload" {
  tab = open_in_equal_temperament()
  tab.click("Lock the plate D–A")
  wait(400ms)
  tab.reload()
  expect plates(tab) == equal and tab.attribute("Lock the plate D–A", "aria-pressed") == "true"
}

test "a copied link has the very latest change" {
  tab = open_in_equal_temperament()
  tab.click("Lock the plate D–A")
  tab.click("Copy a link to this tuning")
  expect (tab.copied() else "").ends_with("/?tuning=0.0.0.0.0.0.0.0.0.0.0.0.2")
}

test "a damaged link opens in meantone, and says so" {
  tab = open_tab("/?tuning=0.0.0")
  expect plates(tab) == meantone and tab.has_text(css(".toast"), "couldn’t be read")
}

test "a run of arrow keys survives a reload that comes straight after it" {
  tab = open_in_equal_temperament()
  for _ in 0..10 {
    wait(200ms)
    tab.press_in("Pitch of G", "right")
  }

  tab.reload()
  expect plates(tab) == "+90 −210" + " −60".repeat(10)
}

test "a reload or a friend gets the text in use, its transposition, its bars and its score" {
  tab = open_with_piece("Ab Db Eb7 Ab")
  tab.type("Transpose", "+4")
  tab.type("My piece", "not used")
  tab.click("Copy a link to this tuning")
  query = (tab.copied() else "").cut('?').1 else ""
  opened = if each(true, false) { open_tab("/?{query}", browser: "friend") } else { tab }
  opened.reload()
  expect opened.value("My piece") == "Ab Db Eb7 Ab" and opened.value("Transpose") == "4"
  expect bars(opened) == "C 134 F 134 G7 142 C 134" and score(opened) == "137"
  opened.type("Transpose", "0")
  expect bars(opened).starts_with("A♭ 968")
}

test "every sign that she can write comes back from the address" {
  set_time_limit(120s)
  text = " C+ F#/A♯ |\n\tB♭°7  " + "F♯·A♯·C♯·E♭·G♯·B♭ ".repeat(197)
  tab = open_with_piece(text)
  tab.type("Transpose", "−6")
  before = bars(tab)
  tab.reload()
  expect tab.value("My piece") == text and bars(tab) == before
}

test "a piece that's put away leaves the address" {
  tab = open_with_piece("C")
  tab.click("Put it away")
  expect not tab.address().has('#')
  tab.reload()
  expect bars(tab) == ""
}

test "on a phone, a new address moves neither the page nor the focus" {
  tab = open_with_piece("C")
  tab.resize(390, 700)
  tab.focus("Transpose")
  before = tab.bounding_box("Transpose")
  tab.press("down")
  expect tab.address().ends_with("&transpose=1") and tab.is_focused("Transpose")
  expect tab.bounding_box("Transpose") == before
}

const equal_link = "/?tuning=0.0.0.0.0.0.0.0.0.0.0.0"

test "an old link opens with no piece and no complaint" {
  tab = open_tab(equal_link + each("", "#top"))
  expect plates(tab) == equal and score(tab) == "–" and tab.count(css(".toast")) == 0
}

test "a link whose piece can't be read says so, and still opens its tuning" {
  set_time_limit(120s)
  piece = each("C%20H7&transpose=0", "C%20G", "C&transpose=7", "C%E2%9&transpose=0", "")
  tab = open_tab("{equal_link}#piece={piece}")
  expect plates(tab) == equal and bars(tab) == ""
  expect tab.is_visible("That link’s piece couldn’t be read.")
}

test "a link whose tuning can't be read still opens its piece" {
  tab = open_tab("/?tuning=0#piece=Am&transpose=0")
  expect bars(tab) == "Am 134" and tab.has_text(css(".toast"), "tuning couldn’t be read")
}

test "a link that differs only in its piece opens as it's written" {
  tab = open_tab("{equal_link}#piece=C&transpose=0")
  tab.click("Vallotti")
  (fragment, listed) = each(("piece=Am&transpose=2", "Bm 369"), ("", ""))
  tab.visit("{equal_link}#{fragment}")
  wait(400ms)
  expect plates(tab) == equal and bars(tab) == listed
}

const vallotti_link = "/?tuning=180.120.60.0.-60.-120.-60.0.60.120.180.240"
const friends_link = vallotti_link + "#piece=C%20F%20G&transpose=0"

fn bar_names(tab: BrowserTab) -> Text { tab.texts(css(".bar b")).join(" ") }

test "Back and Forward bring back her piece and her friend's, each in its own tuning" {
  set_time_limit(120s)
  tab = open_with_piece("Ab Db Eb7 Ab")
  tab.click("Vallotti")
  expect score(tab) == "466"
  wait(1s)
  tab.visit(friends_link)
  tab.click("Turn clockwise")
  expect score(tab) == "224"
  wait(each(1s, 100ms))
  tab.back()
  expect picked(tab) == ["Vallotti"] and bar_names(tab) == "A♭ D♭ E♭7 A♭" and score(tab) == "466"
  tab.forward()
  expect bar_names(tab) == "C F G" and score(tab) == "224"
  expect story(tab) == "Vallotti, turned 1 seat clockwise."
  tab.back()
  tab.click("Turn clockwise")
  tab.reload()
  expect bar_names(tab) == "A♭ D♭ E♭7 A♭" and score(tab) == "528"
}

test "Back takes away a friend's piece, if she had none" {
  tab = open_page()
  tab.click("Vallotti")
  wait(1s)
  tab.visit(friends_link)
  tab.click("Turn clockwise")
  wait(1s)
  tab.back()
  expect picked(tab) == ["Vallotti"] and bars(tab) == ""
}

test "a link that she left just after a change opens as it's written, and Back has the change" {
  set_time_limit(120s)
  (address, name) = each((vallotti_link, "Vallotti"), ("/", "Quarter-comma meantone"))
  tab = open_page(address: address)
  tab.click("Turn clockwise")
  wait(150ms)
  tab.visit(equal_link)
  wait(3s)
  tab.visit(address)
  wait(1s)
  expect picked(tab) == [name] and tab.address() == address
  tab.back()
  tab.back()
  expect story(tab) == "{name}, turned 1 seat clockwise."
}

test "a reload keeps her latest change though the tab's storage has filled up" {
  tab = open_in_equal_temperament()
  tab.set_storage_full(true)
  tab.click("Lock the plate D–A")
  tab.reload()
  expect plates(tab) == equal and tab.count(css(".padlock")) == 1
}

test "a copied link has her piece if it's in use, and the page says which it copied" {
  tab = open_tab(vallotti_link)
  tab.click("Copy a link to this tuning")
  expect tab.is_visible("Copied a link to this tuning.")
  use_piece(tab, "F# Bbm")
  tab.type("Transpose", "−2")
  expect bar_names(tab) == "E G♯m" and score(tab) == "518"
  tab.click("Copy a link to this tuning")
  expect tab.is_visible("Copied a link to this tuning and your piece.")
  expect (tab.copied() else "").ends_with(vallotti_link + "#piece=F%23%20Bbm&transpose=-2")
}

test "a link that gives one lock twice has it once" {
  tab = open_tab(equal_link + ".2.2")
  expect tab.attribute("Lock the plate D–A", "aria-pressed") == "true"
  expect tab.count(css(".padlock")) == 1 and tab.count(css(".toast")) == 0
  tab.click("Lock the plate D–A")
  wait(1s)
  expect tab.count(css(".padlock")) == 0 and tab.address() == equal_link
}

test "a link to the work that's showing keeps her chords and Undo, and a reload doesn't" {
  tab = open_tab("/")
  for label in ["C major", "Vallotti"] { tab.click(label) }
  wait(1s)
  expect score(tab) == "213"
  tab.visit(tab.address() + "#top")
  expect played(tab) == "C" and tab.is_enabled("Undo")
  tab.reload()
  expect picked(tab) == ["Vallotti"] and played(tab) == "" and score(tab) == "–"
  expect tab.is_disabled("Undo")
}

test "the address follows a drag only once she lets go" {
  tab = open_tab(vallotti_link)
  pull(tab, 90.0, 90.0 + 160.0 / 60.0)
  wait(1s)
  expect plates(tab).starts_with("−120 −120 +40 −280") and tab.address() == vallotti_link
  tab.pointer_up()
  wait(1s)
  expect tab.address() == "/?tuning=180.120.60.160.-60.-120.-60.0.60.120.180.240"
}

// Her work, as the page shows it: the plates, how many padlocks there are, and the bars.
type Work = (Text, Int, Text)

fn shown(tab: BrowserTab) -> Work { (plates(tab), tab.count(css(".padlock")), bars(tab)) }

// A link says whatever it opens in a browser that has never seen the page.
fn meaning_of(address: Str) -> Work {
  stranger = open_tab(address, browser: "stranger")
  meaning = shown(stranger)
  stranger.close()
  meaning
}

type Change = push_note | lock | undo | use_piece | transpose | put_away

fn make(tab: BrowserTab, change: Change, turn: Int) {
  match change {
    :lock => tab.click("Lock the plate G–D")
    :undo => tab.press("ctrl+z")
    :use_piece => use_piece(tab, ["Ab", "Ab Db", "Ab Ab Ab"][turn % 3])
    :transpose if tab.is_visible("Transpose") => tab.type("Transpose", "+{turn % 6 + 1}")
    :put_away if tab.is_enabled("Put it away") => tab.click("Put it away")
    else => tab.press_in(if turn % 2 == 0 { "Pitch of G" } else { "Pitch of A" }, "right")
  }
}

// The address catches up in a long pause, but not in a short one.
type Step =
  | change
  | short_pause
  | long_pause
  | reload
  | back
  | forward
  | open_new_link
  | open_old_link
  | open_near_link

// What a tab's history should be: each place that she has been, as she left it.
data Trail { places: List<Work>, at: Int = 0 }

fn Trail.follow_link(edit self, tab: BrowserTab, address: Str) {
  // Browsers differ on whether the present address makes a new place, so leaving.mjs tries that.
  if address == tab.address() { return }
  tab.visit(address)
  @at += 1
  @places.truncate(@at)
  @places.push(meaning_of(address))
}

// A session is too slow to generate by the hundred, so this draws a few long ones.
test "each place is as she left it, each link opens what it says, and the address catches up" {
  set_time_limit(5m)
  seed: u64 = each(1, 2, 3, 4, 5, 6)
  var rng = random.new(seed)
  tab = open_page(address: if seed % 2 == 0 { "/" } else { vallotti_link })
  var trail = Trail { places: [shown(tab)] }, addresses = List<Text>()
  var steps = Step.all.flat_map(step => List.filled(5, step))
  steps += List.filled(25, Step.change) + List.filled(3, Step.reload)
  rng.shuffle(edit steps)
  for turn, step in steps {
    addresses.push(tab.address())
    match step {
      :change => {
        make(tab, Change.all[rng.below(Change.all.size)], turn)
        trail.places[trail.at] = shown(tab)
      }
      :short_pause => wait(200ms)
      :long_pause => {
        wait(400ms)
        expect meaning_of(tab.address()) == shown(tab)
      }
      :reload => tab.reload()
      :back => if trail.at > 0 {
        tab.back()
        trail.at -= 1
      }
      :forward => if trail.at < trail.places.size - 1 {
        tab.forward()
        trail.at += 1
      }
      :open_new_link => {
        trail.follow_link(tab, "/?tuning={List.filled(12, "{turn}").join(".")}")
        expect shown(tab) == (equal, 0, "")
      }
      :open_old_link => trail.follow_link(tab, addresses[rng.below(addresses.size)])
      :open_near_link => {
        // A browser goes to a near link, and back from it, without loading the page.
        fragment = ["top", "piece=C%20F&transpose=0", "piece=Am&transpose=2"][rng.below(3)]
        trail.follow_link(tab, "{tab.address().cut('#').0}#{fragment}")
      }
    }

    expect shown(tab) == trail.places[trail.at]
  }
}
