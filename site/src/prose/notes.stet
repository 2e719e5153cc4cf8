// Finds the things that a writer's own sentences name, so that a sentence can be held back until
// the player could know of them.
import unicode
import ./phrases { Phrase, Piece, noun }
import ../rules/nesting { Id }
import ../rules/senses { can_perceive }
import ../rules/world { World, player }

// One way to name a thing, as words in lower case.
data Alias { words: List<Text>, thing: Id }

// Each thing is known by its whole name and by its noun. The best match comes first.
pub type Glossary { aliases: List<Alias> }

pub fn Glossary.new(world: World) -> Glossary {
  var ranked = List<(Int, Bool, Bool, Alias)>()
  for thing in world.ids.filter(id => id != player) {
    name = world.name_of(thing)
    is_unknown = not can_perceive(world, thing)
    for (is_short, spelling) in [(false, name[..]), (true, noun(name))] {
      words = words_of(spelling)
      if not words.is_empty() {
        ranked.push((-words.size, is_short, is_unknown, Alias { words, thing }))
      }
    }
  }

  // "Cellar door" isn't a mention of the cellar, and "the key" means one that's there, if any is.
  ranked.sort_by(row => (row.0, row.1, row.2))
  Glossary { aliases: ranked.map(row => row.3) }
}

pub fn Glossary.sentences(self, note: Str) -> List<Phrase> {
  var sentences = List<Phrase>(), current = Phrase()
  for piece in @pieces(unicode.trim(note)) {
    if piece.thing is none and cut_at_sentence_end(piece.text) is some((end, start)) {
      current.push(Piece { text: end })
      sentences.push(replace(edit current, [Piece { text: start }]))
    } else {
      current.push(piece)
    }
  }

  if not current.is_empty() { sentences.push(current) }
  sentences
}

fn Glossary.pieces(self, text: Str) -> Phrase {
  runs = runs_of(text)
  folded = runs.map(run => unicode.lower(run))
  var pieces = Phrase(), at = 0
  while at < runs.size {
    if @aliases.first_where(it => is_named_at(folded, at, it.words)) is some(alias) {
      end = at + 2 * alias.words.size - 1
      pieces.push(Piece { text: runs[at..end].join(""), thing: alias.thing })
      at = end
    } else {
      pieces.push(Piece { text: runs[at] })
      at += 1
    }
  }

  pieces
}

// Words and gaps take turns, so a name's words are at every second position.
fn is_named_at(runs: [Text], at: Int, words: [Text]) -> Bool {
  for i, word in words {
    if runs.get(at + 2 * i) != word { return false }
  }

  true
}

fn words_of(name: Str) -> List<Text> {
  unicode
    .split_where(name, c => not unicode.is_word_char(c))
    .filter(it => not it.is_empty())
    .map(it => unicode.lower(it))
}

// Splits text into words and the gaps between them.
fn runs_of(text: Str) -> List<Str> {
  var runs = List<Str>(), rest = text
  while rest.chars.first() is some(first) {
    (run, after) =
      unicode.split_prefix_where(rest, c => unicode.is_word_char(c) == unicode.is_word_char(first))
    runs.push(run)
    rest = after
  }

  runs
}

// A sentence ends at the first space after a full stop, or at a line break.
fn cut_at_sentence_end(gap: Str) -> (Str, Str)? {
  stop = try gap.bytes.find_where(c => c is '.' | '!' | '?' | '\n')
  space = stop + try gap.bytes[stop..].find_where(c => c.is_space())
  (gap[..space], gap[space..].trim())
}
