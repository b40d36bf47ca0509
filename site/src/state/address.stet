// Keeps the tuning in the page's address, so that it survives a reload and can be sent to a friend.
import browser
import router
import widgets/toasts
import ../rules/link
import ./bench

fn show_in_address() { router.replace("?tuning={link.write(bench.tuning)}") }

task report_damage {
  if router.query("tuning") is some(text) and link.parse(text) is none {
    toasts.show("That link’s tuning couldn’t be read, so here is meantone.", kind: :warning)
  }
}

task follow_tuning {
  run while bench.drag is none and (bench.can_undo or bench.can_redo)
  restart on bench.tuning

  // Browsers limit how often an address can change, and an arrow key repeats faster than that.
  await sleep(300ms)
  show_in_address()
}

pub action copy_link() {
  skip if running

  show_in_address()
  is_copied = await Clipboard.write(window.location.href)
  toasts.show(
    if is_copied { "Copied a link to this tuning." } else { "Copy the link from the address bar." }
  )
}
