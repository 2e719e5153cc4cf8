// Cuts a note into sentences, once it has been cut into words, gaps and names.
import unicode
import ./pieces { Phrase, Piece, quote }

// The full stop after one of these doesn't end a sentence.
const titles: List<Text> = [
  "Mr", "Mrs", "Ms", "Dr", "St", "Prof", "Rev", "Capt", "Col", "Lt", "Sgt",
]

// No sentence ends within a name, or at one of `signs`, which are names such as "???".
pub fn split_sentences(take pieces: Phrase, signs: [Text]) -> List<Phrase> {
  var sentences = List<Phrase>(), current = Phrase()
  for piece in take pieces {
    if piece.thing is none
        and cut_at_sentence_end(piece.text) is some((end, start))
        and (piece.text.has('\n') or not is_mid_sentence(current, end, signs)) {
      current.push(quote(end))
      sentences.push(replace(edit current, [quote(start)]))
    } else {
      current.push(piece)
    }
  }

  if not current.is_empty() { sentences.push(current) }
  sentences
}

// A sentence ends at the first space after a full stop, or at a line break.
fn cut_at_sentence_end(gap: Str) -> (Str, Str)? {
  stop = try gap.bytes.find_where(c => c is '.' | '!' | '?' | '\n')
  space = stop + try gap.bytes[stop..].find_where(c => c.is_space())
  (gap[..space], unicode.split_prefix_where(gap[space..], c => c.is_space()).1)
}

// Whether the stop after some words is only that of a title, or part of a sign.
fn is_mid_sentence(before: [Piece], stop: Str, signs: [Text]) -> Bool {
  is_after_a_title = before.last() is some(word) and titles.has(word.text)
  (is_after_a_title and stop == ".") or signs.any(sign => stop.ends_with(sign))
}
