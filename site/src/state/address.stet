// Keeps the tuning and her piece in the page's address, for a reload or a friend.
import browser
import router
import widgets/toasts
import ../rules/link
import ../rules/own_piece { OwnPiece }
import ../rules/temperaments { Temperament }
import ../rules/tuning { Tuning }
import ./bench
import ./stand

// The tab keeps a change here until the address has it. The key names the address that the change
// replaces, so any other link opens as it's written.
fn pending_key() -> Text {
  "tuning after {router.query("tuning") else ""}{router.fragment()}"
}

fn latest_link() -> Text? { Storage.get(:tab, pending_key()) else router.query("tuning") }

fn tuning_of(text: Text?) -> Tuning { link.parse(text else "") else Temperament.meantone.tuning() }

pub fn opening_tuning() -> Tuning { tuning_of(latest_link()) }

pub fn linked_piece() -> OwnPiece? { link.parse_piece(router.fragment()) }

fn set_pending(text: Str?) { _ = Storage.set(:tab, pending_key(), text) }

fn show_in_address() {
  set_pending(none)
  router.replace(link.address_of(bench.tuning, stand.piece))
}

task report_damage {
  if latest_link() is some(text) and link.parse(text) is none {
    toasts.show("That link’s tuning couldn’t be read, so here is meantone.", kind: :warning)
  }

  if link.mentions_piece(router.fragment()) and linked_piece() is none {
    toasts.show("That link’s piece couldn’t be read.", kind: :warning)
  }
}

// A browser doesn't load a link that differs from the present address only after its "#".
task open_other_links {
  loop {
    await Window.wait_for(["hashchange"])
    if link.mentions_piece(router.fragment()) or stand.is_in_use { window.location.reload() }
  }
}

task follow_piece {
  restart on stand.piece

  if stand.piece != linked_piece() { show_in_address() }
}

task follow_tuning {
  run while bench.drag is none
  restart on bench.tuning

  if bench.tuning == tuning_of(router.query("tuning")) { return set_pending(none) }
  set_pending(link.write(bench.tuning))

  // Browsers limit how often an address can change, and an arrow key repeats faster than that.
  await sleep(300ms)
  show_in_address()
}

pub action copy_link() {
  skip if running

  show_in_address()
  is_copied = await Clipboard.write(window.location.href)
  what = if stand.is_in_use { "this tuning and your piece" } else { "this tuning" }
  toasts.show(
    if is_copied { "Copied a link to {what}." } else { "Copy the link from the address bar." }
  )
}
