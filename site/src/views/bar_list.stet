// The bars of her piece, each with its own score.
import page
import widgets/list_keys
import ../rules/chords
import ../rules/own_piece { Bar }
import ../state/bench
import ../state/player
import ../state/recital
import ../state/stand
import ./wording

pub view BarList() {
  var last_focused: Size = 0

  // Tab stops at one bar, and the arrow keys go on from there.
  live tab_stop = min(@last_focused, stand.bars.size - 1)

  task follow_music {
    restart on recital.sounding_bar

    show_bar(recital.sounding_bar else return)
  }

  <div id="bars" class="bars">
    <div class="bar-rows" role="group" aria-label="Bars">
      for position, bar in stand.bars key position {
        <BarButton
          position={position}
          bar={bar}
          tabindex={if position == @tab_stop { 0 } else { -1 }}
          on.focus={@last_focused = position}
        />
      }
    </div>
  </div>
}

// This scrolls just the list, since Window.scroll_into_view would pull the page from under her too.
fn show_bar(position: Size) {
  list = page.rect(".bars") else return
  rows = page.rect(".bar-rows") else return
  bar = page.rect("#bar-{position}") else return
  has_scrolled_away = page.rect("#bar-{position - 1}") is some(last) and not last.overlaps(list)
  is_in_view = list.y <= bar.y and bar.y + bar.height <= list.y + list.height
  if not has_scrolled_away and not is_in_view {
    Window.scroll("bars", 0, (bar.y - rows.y).to_int_clamped())
  }
}

fn move_focus(from: Size, event: KeyEvent) {
  if event.ctrl or event.meta or event.alt { return }
  move = list_keys.move_for(event.key, :row) else list_keys.move_for(event.key, :column) else return
  event.prevent_default()
  if list_keys.item_after(move, from, stand.bars.size, :stop, _ => true) is some(to) {
    Window.focus("bar-{to}")
  }
}

view BarButton(position: Size, bar: Bar, ...button) {
  live score = chords.score(bench.tuning, [bar.chord])

  <button
    ...
    id="bar-{position}"
    class="plain bar tinted"
    style.--sourness={wording.sourness(@score)}
    aria-label="Bar {position + 1}, {bar.name}"
    aria-description="Error score {@score}"
    aria-current={recital.sounding_bar == position}
    on.click={player.strike(bar.chord)}
    on.keydown={move_focus(position, event)}
  >
    <span class="position">"{position + 1}"</span>
    <b>{bar.name}</b>
    <small>"{@score}"</small>
  </button>
}
