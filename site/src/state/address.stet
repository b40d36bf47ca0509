// Keeps the address and the page in step, whichever of them changes. saved_work.stet says why there
// are two copies to save, and which wins.
import browser
import router
import ../rules/link { Link }
import ./bench
import ./places
import ./saved_work
import ./stand

// The place in the history whose work the page is showing. While it's `leaving`, the address is
// another place's, so nothing may be saved there.
type Stay = at(place: Text?) | leaving

var stay = Stay.at(places.present())

live wanted_address = link.address_of(bench.resting_tuning, stand.piece)

fn is_showing(work: Link) -> Bool {
  work.tuning() == bench.resting_tuning and work.piece() == stand.piece
}

pub fn update() {
  if @stay != :leaving { router.replace(@wanted_address) }
}

task follow_work {
  run while @stay != :leaving
  restart on @stay, bench.resting_tuning, stand.piece

  if not is_showing(saved_work.for_revisit()) { places.keep(@wanted_address) }
  if is_showing(saved_work.in_address()) { return }

  // Changing the address is slow, and an arrow key repeats quickly, so a tuning waits if it's kept.
  if places.kept()?.fragment == saved_work.in_address().fragment { await sleep(300ms) }
  update()
}

// A browser doesn't load a link that differs from the present address only after its "#". Nor does
// it when she goes Back or Forward between the two, whatever their addresses have become. So if
// that place has other work, this loads it.
task follow_history {
  while @stay is :at(place) {
    await Window.wait_for(["popstate"])
    is_link_to_same_place = places.present() == place
    if is_link_to_same_place { places.forget() }
    arrived = saved_work.for_revisit()
    can_stay = is_showing(arrived) and not arrived.has_damaged_piece()
    @stay = if can_stay { :at(places.present()) } else { :leaving }
  }

  // If she moves on before the page has come, the browser gives up loading it.
  loop {
    window.location.reload()
    await Window.wait_for(["popstate", "pageshow"])
  }
}
