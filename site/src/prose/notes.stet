// Finds the things that a writer's own sentences name, so that a sentence can be held back until
// the player could know of them.
import unicode
import ./articles { Article, split_article }
import ./passage { Passage, end_of_words, fold, has_words_at, pauses_in, skip_words, words_of }
import ./phrases { other_numbers, split_at_noun }
import ./pieces { Phrase, Piece, plain, quote }
import ./sentences { split_sentences }
import ../rules/nesting { Id }
import ../rules/senses { can_perceive }
import ../rules/world { World, player }

part proofs/notes

// How some words can name a thing, from the closest fit to the loosest. A noun is its thing's
// `own_noun` in that thing's note. Anywhere else, it's the shortest of its `shortened` names.
type Fit = with_your | own_noun | with_its_article | whole_name | without_its_article | shortened

// One way to name a thing, as words in lower case. They never include its article, or "the cellar"
// would be found in "the cellar key".
data Alias {
  words: List<Text>,
  // The position in `words` of the one that can be singular or plural.
  noun_at: Int,
  fit: Fit,
  thing: Id,
  // If it has any of these, then one or more of them come before `words`, in this order. A long
  // name can be shortened in too many ways for each to have an alias.
  modifiers: List<Modifier> = [],
  is_other_number: Bool = false,
  article: Article? = none,
  is_hidden: Bool = false,
  can_span_a_pause: Bool = false,
}

// A word before a name's noun, which is kept or left out whole. "Cook’s" and "red-hot" each have
// two `parts`, and "small," has one of the `pauses`.
data Modifier { parts: List<Text>, pauses: List<Char> }

// A name that has been found in a note. `end` is the position of the run after it.
data Mention { thing: Id, namesakes: List<Id>, is_hidden: Bool, end: Int }

// One reading of some words. The lowest rank is the best: the longest, then the number as it was
// typed, and then the closest fit.
data Match { thing: Id, is_hidden: Bool, end: Int, rank: (Int, Bool, Int) }

// A name that has no letters or digits, such as "🔑" or "???", or a part of one between spaces.
data Sign { text: Text, thing: Id }

// Each thing is known by its name, whole or shortened, with its noun in either number.
pub type Glossary { aliases: List<Alias>, hidden_signs: List<Sign> }

pub fn Glossary.new(world: World) -> Glossary {
  claim every id in world.ids {
    if has_a_hidden_name(world, id) {
      any alias in result.aliases { alias.finds(world.name_of(id)) }
    }
  }

  var aliases = List<Alias>()
  things = world.ids.filter(id => id != player)
  for done, thing in things {
    invariant every id in things[..done] {
      if has_a_hidden_name(world, id) {
        any alias in aliases { alias.finds(world.name_of(id)) }
      }
    }

    is_hidden = not can_perceive(world, thing)
    name = world.name_of(thing)

    // "The cellar. Door…" gives the cellar away, even with a cellar door in view. A hidden name is
    // found in spite of a pause, since that can only hold a sentence back.
    can_span_a_pause = is_hidden or not pauses_in(name).is_empty()
    var own = aliases_of(thing, name)

    // A byte order mark parts a name's words, but in a note it's as if it weren't there.
    if name.contains("\u{feff}") { own += aliases_of(thing, name.replace("\u{feff}", "")) }
    aliases += own.map(alias => Alias { ..alias, is_hidden, can_span_a_pause })
  }

  Glossary { aliases, hidden_signs: hidden_signs(world, things) }
}

// A sign that's also the name of something perceived means that thing.
fn hidden_signs(world: World, things: [Id]) -> List<Sign> {
  signs = things.flat_map(thing => signs_of(thing, world.name_of(thing)))
  known = signs.filter(sign => can_perceive(world, sign.thing)).map(sign => sign.text)
  signs.filter(sign => not known.has(sign.text))
}

fn signs_of(thing: Id, name: Str) -> List<Sign> {
  folded = unicode.lower(name)
  (_, bare) = split_article(folded)
  if not words_of(bare).is_empty() { return [] }
  unicode.words(fold(bare)).map(text => Sign { text, thing })
}

fn aliases_of(thing: Id, name: Str) -> List<Alias> {
  claim if not name_words(name).is_empty() {
    any alias in result { alias.is_unconditional() and alias.words == name_words(name) }
  }

  short = words_of(split_at_noun(name).1)
  modifiers = modifiers_of(name)
  by_noun = Alias { words: short, noun_at: short.size - 1, fit: :shortened, thing }
  var aliases: List<Alias> = [Alias { ..by_noun, fit: :own_noun }]
  if not modifiers.is_empty() { aliases.push(Alias { ..by_noun, modifiers }) }

  // Any place is "this room", so that says nothing of the living room.
  if short != ["room"] and short != ["rooms"] { aliases.push(by_noun) }

  // A capital changes how a name reads, but "The Brass Key" is still given away by "a brass key".
  folded = unicode.lower(name)
  (article, bare) = split_article(folded)
  noun_at = modifiers.sum(it => it.parts.size) + short.size - 1
  whole = Alias { words: words_of(bare), noun_at, fit: :whole_name, thing }
  if article is some(typed) {
    // In the old diary's note, "the diary" is that one, but "your diary" is another.
    fit: Fit = if typed == :your { :with_your } else { :with_its_article }
    aliases.push(Alias { ..whole, fit, article: typed })
    aliases.push(Alias { ..whole, fit: :without_its_article })
  } else {
    aliases.push(whole)
  }

  as_typed = aliases.filter(alias => not alias.words.is_empty())
  as_typed + as_typed.flat_map(alias => alias.in_other_number())
}

fn modifiers_of(name: Str) -> List<Modifier> {
  front = split_at_noun(name).0
  has_capital_article =
    split_article(name).0 is none and split_article(unicode.lower(name)).0 is not none
  front[if has_capital_article { min(1, front.size) } else { 0 }..]
    .map(word => Modifier { parts: words_of(word), pauses: pauses_in(word) })
    .filter(it => not it.parts.is_empty())
}

fn Alias.in_other_number(self) -> List<Alias> {
  other_numbers(@words.get(@noun_at) else return []).map(other => {
    var alias = Alias { ..self, is_other_number: true }
    alias.words[@noun_at] = other
    alias
  })
}

// `owner` is the thing whose note it is.
pub fn Glossary.sentences(self, note: Str, owner: Id) -> List<Phrase> {
  split_sentences(@pieces(unicode.trim(note), owner), @hidden_signs.map(sign => sign.text))
    .map(said => said + @signs_in(plain(said)))
}

// A sign isn't a word of the sentence, so its mark is an empty piece at the end.
fn Glossary.signs_in(self, said: Str) -> Phrase {
  @hidden_signs
    .filter(sign => fold(said).contains(sign.text))
    .map(sign => quote("", thing: sign.thing))
}

fn Glossary.pieces(self, text: Str, owner: Id) -> Phrase {
  claim every alias in @aliases {
    if alias.is_loose() { not has_unmarked(result, alias.words) }
  }

  passage = Passage(text)

  // Most names can't be anywhere in a note, and aren't worth trying at each of its words.
  used = Set.of(passage.folded)
  candidates = @aliases.filter(alias => alias.words.all(word => used.has(word)))
  var pieces = Phrase(), at = 0

  // Where the pieces since the last mention begin. Each of them is one run.
  spec var plain_from = 0
  while at < passage.runs.size {
    invariant 0 <= plain_from <= pieces.size and pieces.size - plain_from <= at
    invariant plain_from == 0 or pieces[plain_from - 1].thing is not none
    invariant every i in plain_from..pieces.size {
      @finds_nothing_at(passage.folded, at - pieces.size + i, pieces[i])
    }

    invariant every start in 0..plain_from { @misses_nothing_at(pieces, start) }

    if mention_at(candidates, passage, at, owner) is some(first) {
      found = if first.is_hidden {
        first
      } else {
        hidden_overlap(candidates, passage, at, first.end, owner) else first
      }

      name = passage.runs[at..found.end].join("")
      pieces.push(quote(name, thing: found.thing, namesakes: found.namesakes))
      spec plain_from = pieces.size
      at = found.end
    } else {
      pieces.push(quote(passage.runs[at]))
      at += 1
    }
  }

  pieces
}

// The best match that begins at this run.
fn mention_at(aliases: [Alias], passage: Passage, at: Int, owner: Id) -> Mention? {
  claim every alias in aliases {
    if alias.is_loose() and has_words_at(passage.folded, at, alias.words) { result is not none }
  }

  var found = List<Match>()
  for alias in aliases {
    end = alias.end_from(passage, at, owner) else continue
    rank = (-end, alias.is_other_number, Int(alias.fit))
    found.push(Match { thing: alias.thing, is_hidden: alias.is_hidden, end, rank })
  }

  // "Cellar door" isn't a mention of the cellar, and "the key" means one that's there, if any is.
  best = try found.min_by(it => (it.rank, it.is_hidden))
  namesakes =
    found.filter(it => it.rank == best.rank and it.thing != best.thing).map(it => it.thing)
  Mention { thing: best.thing, namesakes, is_hidden: best.is_hidden, end: best.end }
}

// A hidden name that begins within these runs and goes on past them. "The red box of matches" gives
// away a box of matches, even with a red box in view.
fn hidden_overlap(aliases: [Alias], passage: Passage, start: Int, end: Int, owner: Id) -> Mention? {
  var at = skip_words(start, 1)
  while at < end {
    if mention_at(aliases, passage, at, owner) is some(found)
        and found.is_hidden
        and found.end > end {
      return found
    }

    at = skip_words(at, 1)
  }

  none
}

// The end of the longest match for this alias that begins at a run.
fn Alias.end_from(self, passage: Passage, at: Int, owner: Id) -> Int? {
  if @modifiers.is_empty() {
    return if @is_at(passage, at, owner) { end_of_words(at, @words.size) } else { none }
  }

  // Each position that some of the modifiers so far lead up to.
  var reached: List<Int> = [at]
  for modifier in @modifiers {
    for start in copy reached {
      next = skip_words(start, modifier.parts.size)
      if modifier.is_at(passage, start, @is_hidden) and not reached.has(next) { reached.push(next) }
    }
  }

  end_of_words(try reached[1..].filter(start => @is_at(passage, start, owner)).max(), @words.size)
}

// Unless its thing is hidden, a word is only followed by a pause that it has in the name.
fn Modifier.is_at(self, passage: Passage, at: Int, is_hidden: Bool) -> Bool {
  passage.has_words(at, @parts)
    and (is_hidden or passage.pauses_after(at, @parts.size).all(pause => @pauses.has(pause)))
}

fn Alias.is_at(self, passage: Passage, at: Int, owner: Id) -> Bool {
  claim if @is_loose() { result == has_words_at(passage.folded, at, @words) }

  (@fit != :own_noun or @thing == owner)
    and passage.has_words(at, @words)
    and (@can_span_a_pause or passage.pauses_after(at, @words.size - 1).is_empty())
    and (@article is not some(article) or passage.follows(at, article.word))
}
