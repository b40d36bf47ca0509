// The harpsichord's keyboard, with dark naturals and pale sharps in the French style.
import widgets/list_keys
import ../rules/notes { KeyNumber, highest_key, lowest_key, tenor_c }
import ../rules/typing
import ../state/player

pub fn key_down(event: KeyEvent) {
  // A Mac reports no key as let go while Command is down.
  if event.meta { player.lift_all() }
  if event.repeat or event.ctrl or event.meta or event.alt { return }

  // Only the box for her piece has a selection. `in_text_field` would silence the lists too.
  if event.selection is not none { return }
  key = typing.key_for(event.code) else return
  event.prevent_default()
  player.press(:typing(event.code), key)
}

pub fn key_up(event: KeyEvent) { player.lift(:typing(event.code)) }

// A screen reader clicks a key without any pointer going down.
action tap(key: KeyNumber) {
  overlap if running

  player.press(:tapping(key), key)
  await sleep(800ms)
  player.lift(:tapping(key))
}

// Tab stops at one key, which even a phone shows, and the arrow keys go on from there.
fn move_focus(from: KeyNumber, event: KeyEvent) {
  if event.ctrl or event.meta or event.alt { return }
  match list_keys.move_for(event.key, :row) {
    some(:next) => Window.focus("key-{min(from + 1, highest_key)}")
    some(:previous) => Window.focus("key-{max(from - 1, lowest_key)}")
    else => return
  }

  event.prevent_default()
}

pub view Keyboard() {
  <div class="keyboard" role="group" aria-label="Keyboard" on.contextmenu.prevent={}>
    for number in lowest_key..=highest_key { <Key number={number}/> }
  </div>
}

view Key(number: KeyNumber) {
  <button
    class="plain key"
    class.sharp={number % 12 is 1 | 3 | 6 | 8 | 10}
    class.outer={not (tenor_c <= number <= tenor_c + 19)}
    id="key-{number}"
    tabindex={if number == tenor_c { 0 } else { -1 }}
    aria-label={notes.key_name(number)}
    aria-pressed={player.sounding.keys.has(number)}
    on.pointerdown={if event.button == 0 { player.press(:pointer(event.id), number) }}
    on.pointermove={}
    on.pointerup={player.lift(:pointer(event.id))}
    on.pointercancel={player.lift(:pointer(event.id))}
    on.keydown={move_focus(number, event)}
    on.click={if event.click_count == 0 { tap(number) }}
  >
    {typing.letter_for(number)}
  </button>
}
