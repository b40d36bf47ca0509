import ../rules/intervals { excess }
import ../rules/own_piece { max_bars }
import ../rules/wolf
import ./wording

pub view Explanation() {
  <section class="panel explanation">
    <h2>"Why there’s always a wolf"</h2>
    <p>
      "A fifth is pure when one string vibrates three times for every two of the other’s. "
      "Tune twelve of those in a row, from C round to C, and you land {wording.cents(excess)} too high. "
      "That excess is the Pythagorean comma, and here it’s cut into {excess} units."
    </p>
    <p>
      "The octaves have to stay pure, so the fifths must give those units back. "
      "Each plate shows how far its fifth is from pure, and whatever you take from one lands on another. "
      "A fifth that’s {wolf.least_error} units out begins to howl, and tuners call the worst one the wolf."
    </p>
    <p>
      "Why not share equally? Four fifths make a major third, which is pure only if they give up 660 units between them. "
      "Equal shares come to 240, so every third is left wide. "
      "Sweeten E–G♯, and that same G♯ is too low to serve as A♭."
    </p>
    <h2>"Things to try"</h2>
    <ol>
      <li>
        "Play G♯ major in quarter-comma meantone, and drag the wolf across the table while it rings."
      </li>
      <li>
        "In equal temperament, turn on Hold and play C major. Drag E toward A until the string from C to E stops moving."
      </li>
      <li>"Lock that third and round the table. You’ve very nearly invented Kirnberger III."</li>
      <li>
        "Let the prelude play in F♯ in meantone. When you can’t bear any more, press Favor my chords."
      </li>
    </ol>
    <h2>"A piece of your own"</h2>
    <p>
      "Write up to {max_bars} bars, one chord each, with spaces or | between them. "
      "A note is a capital from A to G, with ♯, #, ♭ or b if it needs one. "
      "Follow it with m, 5, °, dim, +, aug, sus, 7, m7, maj7, °7, dim7 or m7b5, and add a bass as in Am7/G. "
      "For any other chord, join two to six notes, bass first, as in G-C-D-F."
    </p>
    <h2>"At the table"</h2>
    <p>
      "Dragging a note clockwise sharpens it, and it clicks into place wherever an interval is pure. "
      "Pull it away from the table for finer control. Click a plate to lock its fifth, and the two notes move as one."
    </p>
    <p>
      "The historical tunings are centered near C. For a piece in a distant key, turn one round the table. "
      "Each turn hands every plate’s figure to the next plate, unless that would move a locked interval."
    </p>
    <p>
      "Your computer’s keys play the keyboard, as marked. For the others, Tab to the keyboard, and use the arrow keys and Enter. "
      "The arrow keys move the note that you’ve picked by 15 units, or by one with Shift. Escape stops the music."
    </p>
  </section>
}
