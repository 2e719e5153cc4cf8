// The ways in which a note can name a thing: whole or shortened, with its noun in either number.
import unicode
import ./articles { Article, split_article }
import ./passage { fold, pauses_in, words_of }
import ./phrases { other_numbers, split_at_noun }
import ../rules/nesting { Id }

const byte_order_mark = "\u{feff}"

// How some words can name a thing, from the loosest fit to the closest. A noun is its thing's
// `own_noun` in that thing's note. Anywhere else, it's the shortest of its `shortened` names.
pub type Fit =
  | shortened
  | without_its_article
  | whole_name
  | with_its_article
  | own_noun
  | with_your

// One way to name a thing, as words in lower case. They never include its article, or "the cellar"
// would be found in "the cellar key".
pub data Alias {
  words: List<Text>,
  // The position in `words` of the one that can be singular or plural.
  noun_at: Int,
  fit: Fit,
  thing: Id,
  is_hidden: Bool,
  can_span_a_pause: Bool,
  // If it has any of these, then one or more of them come before `words`, in this order. A long
  // name can be shortened in too many ways for each to have an alias.
  modifiers: List<Modifier> = [],
  is_other_number: Bool = false,
  article: Article? = none,
}

// A word before a name's noun, which is kept or left out whole. "Cook’s" and "red-hot" each have
// two `parts`, and "small," has one of the `pauses`.
pub data Modifier { parts: List<Text>, pauses: List<Char> }

// A name that has no letters or digits, such as "🔑" or "???", or a part of one between spaces.
pub data Sign { text: Text, thing: Id }

pub fn aliases_of(thing: Id, name: Str, is_hidden: Bool) -> List<Alias> {
  claim if is_hidden and not name_words(name).is_empty() {
    any alias in result { alias.finds(name) }
  }

  as_written = aliases_for_spelling(thing, name, is_hidden)
  if not name.contains(byte_order_mark) { return as_written }

  // The mark parts a name's words, but in a note it's as if it weren't there.
  as_written + aliases_for_spelling(thing, name.replace(byte_order_mark, ""), is_hidden)
}

fn aliases_for_spelling(thing: Id, name: Str, is_hidden: Bool) -> List<Alias> {
  claim if is_hidden and not name_words(name).is_empty() {
    any alias in result { alias.finds(name) }
  }

  // "The cellar. Door…" gives the cellar away, even with a cellar door in view. A hidden name is
  // found in spite of a pause, since that can only hold a sentence back.
  can_span_a_pause = is_hidden or not pauses_in(name).is_empty()

  short = words_of(split_at_noun(name).1)
  modifiers = modifiers_of(name)
  by_noun = Alias {
    words: short,
    noun_at: short.size - 1,
    fit: :shortened,
    thing,
    is_hidden,
    can_span_a_pause,
  }

  var aliases: List<Alias> = [Alias { ..by_noun, fit: :own_noun }]
  if not modifiers.is_empty() { aliases.push(Alias { ..by_noun, modifiers }) }

  // Any place is "this room", so that says nothing of the living room.
  if short != ["room"] and short != ["rooms"] { aliases.push(by_noun) }

  // A capital changes how a name reads, but "The Brass Key" is still given away by "a brass key".
  folded = unicode.lower(name)
  (article, bare) = split_article(folded)
  noun_at = modifiers.sum(it => it.parts.size) + short.size - 1
  whole = Alias { ..by_noun, words: words_of(bare), noun_at, fit: :whole_name }
  if article is some(typed) {
    // In the old diary's note, "the diary" is that one, but "your diary" is another.
    fit: Fit = if typed == :your { :with_your } else { :with_its_article }
    aliases.push(Alias { ..whole, fit, article: typed })
    aliases.push(Alias { ..whole, fit: :without_its_article })
  } else {
    aliases.push(whole)
  }

  as_typed = aliases.filter(alias => not alias.words.is_empty())
  as_typed + as_typed.flat_map(alias => alias.in_other_number())
}

fn modifiers_of(name: Str) -> List<Modifier> {
  front = split_at_noun(name).0
  has_capital_article =
    split_article(name).0 is none and split_article(unicode.lower(name)).0 is not none
  front[if has_capital_article { min(1, front.size) } else { 0 }..]
    .map(word => Modifier { parts: words_of(word), pauses: pauses_in(word) })
    .filter(it => not it.parts.is_empty())
}

fn Alias.in_other_number(self) -> List<Alias> {
  other_numbers(@words.get(@noun_at) else return []).map(other => {
    var alias = Alias { ..self, is_other_number: true }
    alias.words[@noun_at] = other
    alias
  })
}

pub fn signs_of(thing: Id, name: Str) -> List<Sign> {
  folded = unicode.lower(name)
  (_, bare) = split_article(folded)
  if not words_of(bare).is_empty() { return [] }
  unicode.words(fold(bare)).map(text => Sign { text, thing })
}

pub spec fn name_words(name: Str) -> [Text] { words_of(split_article(unicode.lower(name)).1) }

pub spec fn Alias.finds(self, name: Str) -> Bool { @is_loose() and @words == name_words(name) }

// Whether an alias is found wherever its words are, in anyone's note.
pub spec fn Alias.is_loose(self) -> Bool {
  @fit != :own_noun and @article is none and @modifiers.is_empty() and @can_span_a_pause
}
