import icons { Icon }
import ../state/address
import ../state/bench

pub view Toolbar() {
  <div class="toolbar">
    <Tool
      label="Undo"
      icon={icons.undo_2}
      disabled={not bench.can_undo}
      on.click={bench.undo_last()}
    />
    <Tool
      label="Redo"
      icon={icons.redo_2}
      disabled={not bench.can_redo}
      on.click={bench.redo_last()}
    />
    <Tool label="Copy a link to this tuning" icon={icons.link} on.click={address.copy_link()}/>
  </div>
}

view Tool(label: Str, icon: icons.Drawing, ...button) {
  <button ... class="ghost icon" aria-label={label} data-tip={label}><Icon name={icon}/></button>
}
