import ../prose/phrases { Piece }
import ../studio

// A phrase in which each name selects the thing that it names.
pub view Prose(phrase: [Piece]) {
  for i, piece in phrase key i {
    if piece.thing is some(id) {
      <button type="button" class="plain mention" on.click={studio.select(id)}>{piece.text}</button>
    } else {
      {piece.text}
    }
  }
}
