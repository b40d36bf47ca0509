// Her work is the tuning, its locks and her piece. It's saved twice, and this says which copy wins.
//
// The address has a copy for links, but it can be behind: it follows a change late, and a slow
// reload gets the address that it began with while she goes on working. So the tab also keeps each
// change at once, under its place in the history.
//
// - After a reload, Back or Forward, the tab's copy wins, if it has one.
// - After a link, the address wins, even if the link takes over a place that has a copy.
import router
import widgets/toasts
import ../rules/link { Link }
import ./places

pub fn in_address() -> Link {
  Link { tuning_text: router.query("tuning"), fragment: router.fragment() }
}

// What a reload, Back or Forward to the present place brings back.
pub fn for_revisit() -> Link { places.kept() else in_address() }

// What the page opened with. How she came matters only if the two copies differ.
pub var opened = if for_revisit() != in_address() and places.is_revisited() {
  for_revisit()
} else {
  in_address()
}

task report_damage {
  if @opened.has_damaged_tuning() {
    toasts.show("That link’s tuning couldn’t be read, so here is meantone.", kind: :warning)
  }

  if @opened.has_damaged_piece() {
    toasts.show("That link’s piece couldn’t be read.", kind: :warning)
  }
}
