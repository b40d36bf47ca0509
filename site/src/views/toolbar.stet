import browser
import icons { Icon }
import widgets/toasts
import ../rules/link
import ../state/address
import ../state/bench
import ../state/stand

action copy_link() {
  skip if running

  // If the browser won't copy it, she takes it from the address bar, so that mustn't be behind.
  address.update()
  ending = link.address_of(bench.tuning, stand.piece)
  is_copied = await Clipboard.write("{window.origin}{window.location.pathname}{ending}")
  what = if stand.is_in_use { "this tuning and your piece" } else { "this tuning" }
  toasts.show(
    if is_copied { "Copied a link to {what}." } else { "Copy the link from the address bar." }
  )
}

pub view Toolbar() {
  <div class="toolbar">
    <Tool
      label="Undo"
      icon={icons.undo_2}
      disabled={not bench.can_undo}
      on.click={bench.undo_last()}
    />
    <Tool
      label="Redo"
      icon={icons.redo_2}
      disabled={not bench.can_redo}
      on.click={bench.redo_last()}
    />
    <Tool label="Copy a link to this tuning" icon={icons.link} on.click={copy_link()}/>
  </div>
}

view Tool(label: Str, icon: icons.Drawing, ...button) {
  <button ... class="ghost icon" aria-label={label} data-tip={label}><Icon name={icon}/></button>
}
