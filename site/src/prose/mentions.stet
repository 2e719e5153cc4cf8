// Matches aliases against a note's words, and decides which thing those words mean.
import ./aliases { Alias, Modifier }
import ./passage { Passage, end_of_words, has_words_at, skip_words }
import ../rules/nesting { Id }

// Some words of a note, read as a thing's name. `end` is the position of the run after them, and
// `namesakes` are the other things that they fit just as well.
pub data Mention { thing: Id, is_hidden: Bool, end: Int, rank: Rank, namesakes: List<Id> = [] }

// Of the mentions that begin at one word, the highest rank wins. Its fields count in this order, so
// "cellar door" isn't a mention of the cellar. A closer `fit` is a higher number.
pub data Rank { word_count: Int, is_number_as_typed: Bool, fit: Int }
pub Rank is Ordered

// The aliases to try at each word of the note of `owner`. Most can't be anywhere in it.
pub fn candidates_in(passage: Passage, aliases: [Alias], owner: Id) -> List<Alias> {
  used = Set.of(passage.folded)
  aliases.filter(
    alias => (alias.fit != :own_noun or alias.thing == owner)
      and alias.words.all(word => used.has(word))
  )
}

// The mention that begins at this position.
pub fn mention_at(aliases: [Alias], passage: Passage, at: Int) -> Mention? {
  claim every alias in aliases {
    if alias.is_loose() and has_words_at(passage.folded, at, alias.words) { result is not none }
  }

  first = try best_at(aliases, passage, at)
  if first.is_hidden { return first }

  // It stretches to any hidden name that begins within it and goes on past it. "The red box of
  // matches" gives away a box of matches, even with a red box in view.
  for skipped in 1..first.rank.word_count {
    overlap = best_at(aliases, passage, skip_words(at, skipped)) else continue
    if overlap.is_hidden and overlap.end > first.end { return overlap }
  }

  first
}

fn best_at(aliases: [Alias], passage: Passage, at: Int) -> Mention? {
  claim every alias in aliases {
    if alias.is_loose() and has_words_at(passage.folded, at, alias.words) { result is not none }
  }

  // Those with the highest rank so far.
  var tied = List<Mention>()
  for alias in aliases {
    word_count = words_matched(alias, passage, at) else continue
    rank = Rank { word_count, is_number_as_typed: not alias.is_other_number, fit: Int(alias.fit) }
    if not tied.is_empty() and rank < tied[0].rank { continue }
    if not tied.is_empty() and rank > tied[0].rank { tied.clear() }
    end = end_of_words(at, word_count)
    tied.push(Mention { thing: alias.thing, is_hidden: alias.is_hidden, end, rank })
  }

  // "The key" means one that's there, if any is.
  best = tied.first_where(it => not it.is_hidden) else try tied.first()
  Mention { ..best, namesakes: tied.map(it => it.thing).filter(thing => thing != best.thing) }
}

// The most words that an alias can match from this position.
fn words_matched(alias: Alias, passage: Passage, at: Int) -> Int? {
  if alias.modifiers.is_empty() {
    return if is_alias_at(alias, passage, at) { alias.words.size } else { none }
  }

  // Most tries end here, which saves making a list at each word of a note.
  if not alias.modifiers.any(modifier => passage.has_words(at, modifier.parts)) { return none }

  // Each number of words that some of the modifiers so far account for.
  var counts: List<Int> = [0]
  for modifier in alias.modifiers {
    for count in copy counts {
      next = count + modifier.parts.size
      is_next = is_modifier_at(modifier, passage, skip_words(at, count), alias.is_hidden)
      if is_next and not counts.has(next) { counts.push(next) }
    }
  }

  fitting = counts[1..].filter(count => is_alias_at(alias, passage, skip_words(at, count)))
  (try fitting.max()) + alias.words.size
}

// Unless its thing is hidden, a word is only followed by a pause that it has in the name.
fn is_modifier_at(modifier: Modifier, passage: Passage, at: Int, is_hidden: Bool) -> Bool {
  passage.has_words(at, modifier.parts)
    and (is_hidden or not passage.has_pause(at, modifier.parts.size, except: modifier.pauses))
}

fn is_alias_at(alias: Alias, passage: Passage, at: Int) -> Bool {
  claim if alias.is_loose() { result == has_words_at(passage.folded, at, alias.words) }

  passage.has_words(at, alias.words)
    and (alias.can_span_a_pause or not passage.has_pause(at, alias.words.size - 1))
    and (alias.article is not some(article) or passage.follows(at, article.word))
}
