import ../prose/pieces { Piece }
import ../studio

// A phrase in which each name selects the thing that it names.
pub view Prose(phrase: [Piece]) {
  for i, piece in phrase key i {
    if piece.thing is some(id) {
      // A button would let the punctuation after it wrap onto a line of its own.
      <a class="mention" href="#inspector" on.click.prevent={studio.select(id)}>{piece.text}</a>
    } else {
      {piece.text}
    }
  }
}
