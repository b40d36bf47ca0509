// The wolf's portrait. It's about 90 across, and is centered on 0, 0.

pub type Mood = watching | howling | asleep

pub view WolfFace(mood: Mood) {
  <g class="face {mood.name}">
    if mood == :howling {
      <circle class="howl" r="48"/>
      <circle class="howl later" r="48"/>
    }
    <g class="head">
      <Half mood={mood}/>
      <g transform="scale(-1 1)"><Half mood={mood}/></g>
      <Muzzle mood={mood}/>
    </g>
    if mood == :asleep { <text class="snore" x="36" y="-34">"z z z"</text> }
  </g>
}

view Half(mood: Mood) {
  <path class="ruff" d="M 0 -20 L 33 -14 L 46 8 L 38 9 L 42 22 L 30 22 L 30 33 L 18 33 L 0 47 Z"/>
  <path class="fur" d="M -0.5 -27 L 12 -26 L 31 -49 L 36 -24 L 33 -11 L 38 5 L 14 30 L -0.5 32 Z"/>
  <path class="dark" d="M 19 -25 L 29.5 -39 L 31 -19 Z"/>
  <path class="pale" d="M 38 5 L 24 3 L 9 8 L 11 34 L 22 25 L 23 20 L 31 16 Z"/>
  <path class="ruff" d="M -0.5 -27 L 9 -26 L 4 -6 L 6 18 L -0.5 18 Z"/>
  if mood == :watching {
    <path class="eye" d="M 8 0 L 13 -7 L 25 -10 L 20 -1 Z"/>
    <circle class="dark" cx="16" cy="-4.5" r="2.4"/>
  } else {
    <path class="lid" d="M 9 -3 Q 17 2 24 -7"/>
  }
}

view Muzzle(mood: Mood) {
  if mood == :howling {
    <path class="pale" d="M -7 0 H 7 L 14 22 L 9 43 H -9 L -14 22 Z"/>
    <path class="dark" d="M -7 2 Q 0 -2 7 2 L 0 10 Z"/>
    <ellipse class="throat" cy="26" rx="8" ry="12"/>
    <path class="pale" d="M -7 16 L -4 25 L -2 14 Z M 7 16 L 4 25 L 2 14 Z"/>
  } else {
    <path class="pale" d="M -6 14 H 6 L 13 29 L 7 40 H -7 L -13 29 Z"/>
    <path class="dark" d="M -7 20 Q 0 16 7 20 L 3 28 H -3 Z"/>
    <path class="lid" d="M -9 32 Q -3 35 0 30 Q 3 35 9 32"/>
  }
}
