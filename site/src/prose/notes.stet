// Finds the things that a writer's own sentences name, so that a sentence can be held back until
// the player could know of them.
import unicode
import ./aliases { Alias, Modifier, Sign, aliases_of, name_words, signs_of }
import ./passage { Passage, end_of_words, fold, has_words_at, skip_words }
import ./pieces { Phrase, Piece, plain, quote }
import ./sentences { split_sentences }
import ../rules/nesting { Id }
import ../rules/senses { can_perceive }
import ../rules/world { World, player }

part proofs/notes

// A name that has been found in a note. `end` is the position of the run after it.
data Mention { thing: Id, namesakes: List<Id>, is_hidden: Bool, end: Int }

// One reading of some words. The lowest rank is the best: the longest, then the number as it was
// typed, and then the closest fit.
data Match { thing: Id, is_hidden: Bool, end: Int, rank: (Int, Bool, Int) }

// Each thing is known by its name, whole or shortened, with its noun in either number.
pub type Glossary { aliases: List<Alias>, hidden_signs: List<Sign> }

pub fn Glossary.new(world: World) -> Glossary {
  claim every id in world.ids {
    if has_a_hidden_name(world, id) {
      any alias in result.aliases { alias.finds(world.name_of(id)) }
    }
  }

  var aliases = List<Alias>()
  things = world.ids.filter(id => id != player)
  for done, thing in things {
    invariant every id in things[..done] {
      if has_a_hidden_name(world, id) {
        any alias in aliases { alias.finds(world.name_of(id)) }
      }
    }

    aliases += aliases_of(thing, world.name_of(thing), not can_perceive(world, thing))
  }

  Glossary { aliases, hidden_signs: hidden_signs(world, things) }
}

// A sign that's also the name of something perceived means that thing.
fn hidden_signs(world: World, things: [Id]) -> List<Sign> {
  signs = things.flat_map(thing => signs_of(thing, world.name_of(thing)))
  known = signs.filter(sign => can_perceive(world, sign.thing)).map(sign => sign.text)
  signs.filter(sign => not known.has(sign.text))
}

// `owner` is the thing whose note it is.
pub fn Glossary.sentences(self, note: Str, owner: Id) -> List<Phrase> {
  split_sentences(@pieces(unicode.trim(note), owner), @hidden_signs.map(sign => sign.text))
    .map(said => said + @signs_in(plain(said)))
}

// A sign isn't a word of the sentence, so its mark is an empty piece at the end.
fn Glossary.signs_in(self, said: Str) -> Phrase {
  @hidden_signs
    .filter(sign => fold(said).contains(sign.text))
    .map(sign => quote("", thing: sign.thing))
}

fn Glossary.pieces(self, text: Str, owner: Id) -> Phrase {
  claim every alias in @aliases {
    if alias.is_loose() { not has_unmarked(result, alias.words) }
  }

  passage = Passage(text)

  // Most names can't be anywhere in a note, and aren't worth trying at each of its words.
  used = Set.of(passage.folded)
  candidates = @aliases.filter(alias => alias.words.all(word => used.has(word)))
  var pieces = Phrase(), at = 0

  // Where the pieces since the last mention begin. Each of them is one run.
  spec var plain_from = 0
  while at < passage.runs.size {
    invariant 0 <= plain_from <= pieces.size and pieces.size - plain_from <= at
    invariant plain_from == 0 or pieces[plain_from - 1].thing is not none
    invariant every i in plain_from..pieces.size {
      @finds_nothing_at(passage.folded, at - pieces.size + i, pieces[i])
    }

    invariant every start in 0..plain_from { @misses_nothing_at(pieces, start) }

    if mention_at(candidates, passage, at, owner) is some(first) {
      found = if first.is_hidden {
        first
      } else {
        hidden_overlap(candidates, passage, at, first.end, owner) else first
      }

      name = passage.runs[at..found.end].join("")
      pieces.push(quote(name, thing: found.thing, namesakes: found.namesakes))
      spec plain_from = pieces.size
      at = found.end
    } else {
      pieces.push(quote(passage.runs[at]))
      at += 1
    }
  }

  pieces
}

// The best match that begins at this run.
fn mention_at(aliases: [Alias], passage: Passage, at: Int, owner: Id) -> Mention? {
  claim every alias in aliases {
    if alias.is_loose() and has_words_at(passage.folded, at, alias.words) { result is not none }
  }

  var found = List<Match>()
  for alias in aliases {
    end = end_from(alias, passage, at, owner) else continue
    rank = (-end, alias.is_other_number, Int(alias.fit))
    found.push(Match { thing: alias.thing, is_hidden: alias.is_hidden, end, rank })
  }

  // "Cellar door" isn't a mention of the cellar, and "the key" means one that's there, if any is.
  best = try found.min_by(it => (it.rank, it.is_hidden))
  namesakes =
    found.filter(it => it.rank == best.rank and it.thing != best.thing).map(it => it.thing)
  Mention { thing: best.thing, namesakes, is_hidden: best.is_hidden, end: best.end }
}

// A hidden name that begins within these runs and goes on past them. "The red box of matches" gives
// away a box of matches, even with a red box in view.
fn hidden_overlap(aliases: [Alias], passage: Passage, start: Int, end: Int, owner: Id) -> Mention? {
  var at = skip_words(start, 1)
  while at < end {
    if mention_at(aliases, passage, at, owner) is some(found)
        and found.is_hidden
        and found.end > end {
      return found
    }

    at = skip_words(at, 1)
  }

  none
}

// The end of the longest match for this alias that begins at a run.
fn end_from(alias: Alias, passage: Passage, at: Int, owner: Id) -> Int? {
  if alias.modifiers.is_empty() {
    return if is_alias_at(alias, passage, at, owner) {
      end_of_words(at, alias.words.size)
    } else {
      none
    }
  }

  // Each position that some of the modifiers so far lead up to.
  var reached: List<Int> = [at]
  for modifier in alias.modifiers {
    for start in copy reached {
      next = skip_words(start, modifier.parts.size)
      if is_modifier_at(modifier, passage, start, alias.is_hidden) and not reached.has(next) {
        reached.push(next)
      }
    }
  }

  end_of_words(
    try reached[1..].filter(start => is_alias_at(alias, passage, start, owner)).max(),
    alias.words.size,
  )
}

// Unless its thing is hidden, a word is only followed by a pause that it has in the name.
fn is_modifier_at(modifier: Modifier, passage: Passage, at: Int, is_hidden: Bool) -> Bool {
  passage.has_words(at, modifier.parts)
    and (is_hidden
      or passage.pauses_after(at, modifier.parts.size).all(pause => modifier.pauses.has(pause)))
}

fn is_alias_at(alias: Alias, passage: Passage, at: Int, owner: Id) -> Bool {
  claim if alias.is_loose() { result == has_words_at(passage.folded, at, alias.words) }

  (alias.fit != :own_noun or alias.thing == owner)
    and passage.has_words(at, alias.words)
    and (alias.can_span_a_pause or passage.pauses_after(at, alias.words.size - 1).is_empty())
    and (alias.article is not some(article) or passage.follows(at, article.word))
}
