// Keeps the tuning and her piece in the page's address, for a reload, Back or a friend.
import browser
import router
import widgets/toasts
import ../rules/link { Link }
import ../rules/own_piece { OwnPiece }
import ../rules/tuning { Tuning }
import ./bench
import ./stand

// The place in the tab's history whose work the page is showing.
var home = place()

// The address is another place's, so nothing may be written to it while that place is loaded.
var is_leaving = false

fn place() -> Text? {
  if window.supports("navigation") { window.navigation.current_entry?.key } else { none }
}

fn storage_key() -> Text? { "work at {try place()}" }

// The tab keeps each place's latest change, even once the address has it. A reload gets the address
// that it began with, and she can go on working until the page comes.
fn keep(text: Str?) {
  key = storage_key() else return

  // If there's no room, an older change mustn't stay to overrule the address.
  if not Storage.set(:tab, key, text) { _ = Storage.set(:tab, key, none) }
}

fn kept_link() -> Link? { Link.from_address(try Storage.get(:tab, try storage_key())) }

fn written_link() -> Link {
  Link { tuning_text: router.query("tuning"), fragment: router.fragment() }
}

fn latest_link() -> Link { kept_link() else written_link() }

// A link to the present address takes over its place, and mustn't get what was kept there.
fn opening_link() -> Link {
  if latest_link() != written_link() and is_returning() { latest_link() } else { written_link() }
}

fn is_returning() -> Bool {
  window.navigation.activation?.navigation_type is some(:reload | :traverse)
}

pub fn opening_tuning() -> Tuning { opening_link().tuning() }

pub fn opening_piece() -> OwnPiece? { opening_link().piece() }

fn is_showing(work: Link) -> Bool {
  work.tuning() == bench.resting_tuning and work.piece() == stand.piece
}

fn show_in_address() {
  if @is_leaving { return }
  router.replace(link.address_of(bench.resting_tuning, stand.piece))
}

task report_damage {
  opened = opening_link()
  if opened.has_damaged_tuning() {
    toasts.show("That link’s tuning couldn’t be read, so here is meantone.", kind: :warning)
  }

  if opened.has_damaged_piece() {
    toasts.show("That link’s piece couldn’t be read.", kind: :warning)
  }
}

// A browser doesn't load a link that differs from the present address only after its "#". Nor does
// it when she goes Back or Forward between the two, whatever their addresses have become.
task follow_history {
  run while not @is_leaving

  loop {
    await Window.wait_for(["popstate"])
    is_link_in_same_place = place() == @home
    if is_link_in_same_place { keep(none) }
    arrived = latest_link()
    (@home, @is_leaving) = (place(), arrived.has_damaged_piece() or not is_showing(arrived))
  }
}

// If she moves on before the page has come, the browser gives up loading it.
task load_afresh {
  run while @is_leaving

  loop {
    window.location.reload()
    await Window.wait_for(["popstate", "pageshow"])
  }
}

task follow_work {
  run while not @is_leaving
  restart on @home, bench.resting_tuning, stand.piece

  if not is_showing(latest_link()) { keep(link.address_of(bench.resting_tuning, stand.piece)) }
  if is_showing(written_link()) { return }

  // Changing the address is slow, and an arrow key repeats quickly, so a tuning waits if it's kept.
  if kept_link()?.fragment == router.fragment() { await sleep(300ms) }
  show_in_address()
}

pub action copy_link() {
  skip if running

  show_in_address()
  address = link.address_of(bench.tuning, stand.piece)
  is_copied = await Clipboard.write("{window.origin}{window.location.pathname}{address}")
  what = if stand.is_in_use { "this tuning and your piece" } else { "this tuning" }
  toasts.show(
    if is_copied { "Copied a link to {what}." } else { "Copy the link from the address bar." }
  )
}
