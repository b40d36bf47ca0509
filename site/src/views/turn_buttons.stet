import icons { Icon }
import ../rules/notes { Direction }
import ../state/bench

pub view TurnButtons() {
  <div class="turns">
    <TurnButton direction={:clockwise} icon={icons.rotate_cw}/>
    <TurnButton direction={:anticlockwise} icon={icons.rotate_ccw}/>
  </div>
}

view TurnButton(direction: Direction, icon: icons.Drawing) {
  <button class="ghost small" on.click={bench.turn(direction)}>
    <Icon name={icon}/>"Turn {direction.name}"
  </button>
}
