// Where she writes a piece of her own.
import ../rules/own_piece { OwnPiece, Refusal, max_bars }
import ../state/hearing
import ../state/recital
import ../state/stand

pub view PieceBox() {
  var text: Text = stand.piece?.text else ""
  var refusal: Refusal? = none

  fn use_text() {
    piece = OwnPiece.parse(@text) catch why {
      @refusal = why
      return
    }

    @refusal = none
    hearing.in_turn(:use_piece(piece))
  }

  fn put_away() {
    recital.put_away()
    Window.focus("use-piece")
  }

  <div class="piece-box">
    <label for="my-piece">"My piece"</label>
    <p id="piece-refusal" class="refusal" role="alert">
      if @refusal is some(why) { {explain(why)} }
    </p>
    <div class="sheet">
      <textarea
        id="my-piece"
        placeholder="C Am/C | Dm7 G-C-D G7"
        spellcheck="false"
        autocapitalize="off"
        autocomplete="off"
        aria-invalid={@refusal is not none}
        aria-describedby="piece-refusal"
        value={edit @text}
      ></textarea>
    </div>
    <div class="piece-buttons">
      <button id="use-piece" class="small" on.click={use_text()}>"Use this piece"</button>
      <button class="small" disabled={not stand.is_in_use} on.click={put_away()}>
        "Put it away"
      </button>
    </div>
  </div>
}

fn explain(refusal: Refusal) -> Text {
  match refusal {
    :no_bars => "There are no bars. Write 1 to {max_bars}."
    :too_many_bars => "That’s too many bars. The limit is {max_bars}."
    :unreadable(word, bar) => "Bar {bar}: “{word}” isn’t a chord that the page can read."
    :no_interval(word, bar) => "Bar {bar}: “{word}” needs a fifth or a third."
  }
}
