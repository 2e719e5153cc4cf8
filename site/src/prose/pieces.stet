// Pieces of English that remember which things they name.
//
// Only this file can make a piece, and it makes three kinds: words that are written in the source,
// a thing's name marked with that thing, and a quotation marked as one. So the page's own wording
// has no way to include a name that isn't marked.
import unicode
import ./articles { split_article }
import ../rules/nesting { Id }
import ../rules/world { World }

pub type Piece {
  pub readonly text: Text,
  // The thing that the words name, if they do.
  pub readonly thing: Id? = none,
  // A writer's words can fit other things just as well.
  pub readonly namesakes: List<Id> = [],
  pub readonly is_quoted: Bool = false,
}

pub type Phrase = List<Piece>

pub spec fn mentions(phrase: [Piece], id: Id) -> Bool {
  any piece in phrase { piece.thing == id }
}

// Whether it's all the page's own wording, with nothing quoted.
pub spec fn is_own(phrase: [Piece]) -> Bool {
  every piece in phrase { not piece.is_quoted }
}

// Whether a phrase mentions just what its parts do, and only quotes if they do.
pub spec fn is_made_of(phrase: [Piece], parts: [Phrase]) -> Bool {
  (every id: Id {
    mentions(phrase, id) == any part in parts { mentions(part, id) }
  }) and is_own(phrase) == every part in parts { is_own(part) }
}

// Whether it's the page's own wording, and mentions just these things.
pub spec fn is_about(phrase: [Piece], ids: [Id]) -> Bool {
  is_own(phrase) and every id: Id { mentions(phrase, id) == ids.has(id) }
}

pub fn words(text: Literal) -> Phrase { [Piece { text }] }

pub fn full_name(world: World, id: Id) -> Phrase { [Piece { text: world.name_of(id), thing: id }] }

// A name without the article that it was typed with.
pub fn bare_name(world: World, id: Id) -> Phrase {
  [Piece { text: split_article(world.name_of(id)).1, thing: id }]
}

// Some of a writer's own words.
pub fn quote(text: Str, thing: Id? = none, namesakes: [Id] = []) -> Piece {
  Piece { text, thing, namesakes, is_quoted: true }
}

pub fn plain(phrase: [Piece]) -> Text { phrase.map(piece => piece.text).join("") }

// Puts the parts in place of the pattern's underscores.
pub fn fill(pattern: Literal, parts: [Phrase]) -> Phrase {
  claim is_made_of(result, parts)

  gaps = pattern.split('_').list()
  if gaps.size != parts.size + 1 { panic("a pattern has an underscore for each part") }

  var phrase = Phrase()
  for i, between in gaps {
    if i > 0 { phrase.extend(parts[i - 1]) }
    if not between.is_empty() { phrase.push(Piece { text: between }) }
  }

  phrase
}

pub fn sentence(pattern: Literal, parts: [Phrase] = []) -> Phrase {
  claim is_made_of(result, parts)

  var phrase = fill(pattern, parts)
  if not phrase.is_empty() { phrase[0].text = capitalized(phrase[0].text) }
  phrase
}

pub fn capitalized(text: Str) -> Text {
  first = unicode.first_graphemes(text, 1)
  unicode.upper(first) + text[first.size..]
}
