// Finds the things that a writer's own sentences name, so that a sentence can be held back until
// the player could know of them.
import unicode
import ./articles { Article, split_article }
import ./phrases { other_numbers, split_at_noun }
import ./pieces { Phrase, Piece, plain, quote }
import ../rules/nesting { Id }
import ../rules/senses { can_perceive }
import ../rules/world { World, player }

part proofs/notes

// The full stop after one of these doesn't end a sentence.
const titles: List<Text> = [
  "Mr", "Mrs", "Ms", "Dr", "St", "Prof", "Rev", "Capt", "Col", "Lt", "Sgt",
]

// How some words can name a thing, from the closest fit to the loosest. A noun is its thing's
// `own_noun` in that thing's note. Anywhere else, it's the shortest of its `shortened` names.
type Fit = with_your | own_noun | with_its_article | whole_name | without_its_article | shortened

// One way to name a thing, as words in lower case. They never include its article, or "the cellar"
// would be found in "the cellar key".
data Alias {
  words: List<Text>,
  // The position in `words` of the one that can be singular or plural.
  noun_at: Int,
  fit: Fit,
  thing: Id,
  // If it has any of these, then one or more of them come before `words`, in this order. A long
  // name can be shortened in too many ways for each to have an alias.
  modifiers: List<Modifier> = [],
  is_other_number: Bool = false,
  article: Article? = none,
  is_hidden: Bool = false,
  can_span_a_pause: Bool = false,
}

// A word before a name's noun, which is kept or left out whole. "Cook’s" and "red-hot" each have
// two `parts`, and "small," has one of the `pauses`.
data Modifier { parts: List<Text>, pauses: List<Char> }

// A name that has been found in a note. `end` is the position of the run after it.
data Mention { thing: Id, namesakes: List<Id>, is_hidden: Bool, end: Int }

// One reading of some words. The lowest rank is the best: the longest, then the number as it was
// typed, and then the closest fit.
data Match { thing: Id, is_hidden: Bool, end: Int, rank: (Int, Bool, Int) }

// A name that has no letters or digits, such as "🔑" or "???", or a part of one between spaces.
data Sign { text: Text, thing: Id }

// Each thing is known by its name, whole or shortened, with its noun in either number.
pub type Glossary { aliases: List<Alias>, hidden_signs: List<Sign> }

pub fn Glossary.new(world: World) -> Glossary {
  claim every id in world.ids {
    if has_a_hidden_name(world, id) {
      any alias in result.aliases { alias.finds(world.name_of(id)) }
    }
  }

  var aliases = List<Alias>()
  things = world.ids.filter(id => id != player)
  for done, thing in things {
    invariant every id in things[..done] {
      if has_a_hidden_name(world, id) {
        any alias in aliases { alias.finds(world.name_of(id)) }
      }
    }

    is_hidden = not can_perceive(world, thing)
    name = world.name_of(thing)

    // "The cellar. Door…" gives the cellar away, even with a cellar door in view. A hidden name is
    // found in spite of a pause, since that can only hold a sentence back.
    can_span_a_pause = is_hidden or has_pause(name)
    var own = aliases_of(thing, name)

    // A byte order mark parts a name's words, but in a note it's as if it weren't there.
    if name.contains("\u{feff}") { own += aliases_of(thing, name.replace("\u{feff}", "")) }
    aliases += own.map(alias => Alias { ..alias, is_hidden, can_span_a_pause })
  }

  Glossary { aliases, hidden_signs: hidden_signs(world, things) }
}

// A sign that's also the name of something perceived means that thing.
fn hidden_signs(world: World, things: [Id]) -> List<Sign> {
  signs = things.flat_map(thing => signs_of(thing, world.name_of(thing)))
  known = signs.filter(sign => can_perceive(world, sign.thing)).map(sign => sign.text)
  signs.filter(sign => not known.has(sign.text))
}

fn signs_of(thing: Id, name: Str) -> List<Sign> {
  folded = unicode.lower(name)
  (_, bare) = split_article(folded)
  if not words_of(bare).is_empty() { return [] }
  unicode.words(fold(bare)).map(text => Sign { text, thing })
}

fn aliases_of(thing: Id, name: Str) -> List<Alias> {
  claim if not name_words(name).is_empty() {
    any alias in result { alias.is_unconditional() and alias.words == name_words(name) }
  }

  short = words_of(split_at_noun(name).1)
  modifiers = modifiers_of(name)
  by_noun = Alias { words: short, noun_at: short.size - 1, fit: :shortened, thing }
  var aliases: List<Alias> = [Alias { ..by_noun, fit: :own_noun }]
  if not modifiers.is_empty() { aliases.push(Alias { ..by_noun, modifiers }) }

  // Any place is "this room", so that says nothing of the living room.
  if short != ["room"] and short != ["rooms"] { aliases.push(by_noun) }

  // A capital changes how a name reads, but "The Brass Key" is still given away by "a brass key".
  folded = unicode.lower(name)
  (article, bare) = split_article(folded)
  noun_at = modifiers.sum(it => it.parts.size) + short.size - 1
  whole = Alias { words: words_of(bare), noun_at, fit: :whole_name, thing }
  if article is some(typed) {
    // In the old diary's note, "the diary" is that one, but "your diary" is another.
    fit: Fit = if typed == :your { :with_your } else { :with_its_article }
    aliases.push(Alias { ..whole, fit, article: typed })
    aliases.push(Alias { ..whole, fit: :without_its_article })
  } else {
    aliases.push(whole)
  }

  as_typed = aliases.filter(alias => not alias.words.is_empty())
  as_typed + as_typed.flat_map(alias => alias.in_other_number())
}

fn modifiers_of(name: Str) -> List<Modifier> {
  front = split_at_noun(name).0
  has_capital_article =
    split_article(name).0 is none and split_article(unicode.lower(name)).0 is not none
  front[if has_capital_article { min(1, front.size) } else { 0 }..]
    .map(word => Modifier { parts: words_of(word), pauses: pauses_in(word) })
    .filter(it => not it.parts.is_empty())
}

fn Alias.in_other_number(self) -> List<Alias> {
  other_numbers(@words.get(@noun_at) else return []).map(other => {
    var alias = Alias { ..self, is_other_number: true }
    alias.words[@noun_at] = other
    alias
  })
}

// `owner` is the thing whose note it is.
pub fn Glossary.sentences(self, note: Str, owner: Id) -> List<Phrase> {
  var sentences = List<Phrase>(), current = Phrase()
  for piece in @pieces(unicode.trim(note), owner) {
    if piece.thing is none
        and cut_at_sentence_end(piece.text) is some((end, start))
        and (piece.text.has('\n') or not @is_mid_sentence(current, end)) {
      current.push(quote(end))
      sentences.push(replace(edit current, [quote(start)]))
    } else {
      current.push(piece)
    }
  }

  if not current.is_empty() { sentences.push(current) }
  sentences.map(said => said + @signs_in(plain(said)))
}

// Whether the stop after some words is only that of a title, or part of a name such as "???".
fn Glossary.is_mid_sentence(self, before: [Piece], stop: Str) -> Bool {
  is_after_a_title = before.last() is some(word) and titles.has(word.text)
  (is_after_a_title and stop == ".") or @hidden_signs.any(sign => stop.ends_with(sign.text))
}

// A sign isn't a word of the sentence, so its mark is an empty piece at the end.
fn Glossary.signs_in(self, said: Str) -> Phrase {
  @hidden_signs
    .filter(sign => fold(said).contains(sign.text))
    .map(sign => quote("", thing: sign.thing))
}

fn Glossary.pieces(self, text: Str, owner: Id) -> Phrase {
  claim every alias in @aliases {
    if alias.is_loose() { not has_unmarked(result, alias.words) }
  }

  runs = runs_of(text)
  folded = runs.map(run => fold(run))

  // Most names can't be anywhere in a note, and aren't worth trying at each of its words.
  used = Set.of(folded)
  candidates = @aliases.filter(alias => alias.words.all(word => used.has(word)))
  var pieces = Phrase(), at = 0

  // Where the pieces since the last mention begin. Each of them is one run.
  spec var plain_from = 0
  while at < runs.size {
    invariant 0 <= plain_from <= pieces.size and pieces.size - plain_from <= at
    invariant plain_from == 0 or pieces[plain_from - 1].thing is not none
    invariant every i in plain_from..pieces.size {
      @finds_nothing_at(folded, at - pieces.size + i, pieces[i])
    }

    invariant every start in 0..plain_from { @misses_nothing_at(pieces, start) }

    if mention_at(candidates, folded, at, owner) is some(first) {
      found = if first.is_hidden {
        first
      } else {
        hidden_overlap(candidates, folded, at, first.end, owner) else first
      }

      name = runs[at..found.end].join("")
      pieces.push(quote(name, thing: found.thing, namesakes: found.namesakes))
      spec plain_from = pieces.size
      at = found.end
    } else {
      pieces.push(quote(runs[at]))
      at += 1
    }
  }

  pieces
}

// The best match that begins at this run.
fn mention_at(aliases: [Alias], runs: [Text], at: Int, owner: Id) -> Mention? {
  claim every alias in aliases {
    if alias.is_loose() and has_words_at(runs, at, alias.words) { result is not none }
  }

  var found = List<Match>()
  for alias in aliases {
    end = alias.end_from(runs, at, owner) else continue
    rank = (-end, alias.is_other_number, Int(alias.fit))
    found.push(Match { thing: alias.thing, is_hidden: alias.is_hidden, end, rank })
  }

  // "Cellar door" isn't a mention of the cellar, and "the key" means one that's there, if any is.
  best = try found.min_by(it => (it.rank, it.is_hidden))
  namesakes =
    found.filter(it => it.rank == best.rank and it.thing != best.thing).map(it => it.thing)
  Mention { thing: best.thing, namesakes, is_hidden: best.is_hidden, end: best.end }
}

// A hidden name that begins within these runs and goes on past them. "The red box of matches" gives
// away a box of matches, even with a red box in view.
fn hidden_overlap(aliases: [Alias], runs: [Text], start: Int, end: Int, owner: Id) -> Mention? {
  for at in start + 2..end by 2 {
    found = mention_at(aliases, runs, at, owner) else continue
    if found.is_hidden and found.end > end { return found }
  }

  none
}

// The end of the longest match for this alias that begins at a run.
fn Alias.end_from(self, runs: [Text], at: Int, owner: Id) -> Int? {
  length = 2 * @words.size - 1
  if @modifiers.is_empty() {
    return if @is_at(runs, at, owner) { at + length } else { none }
  }

  // Each position that some of the modifiers so far lead up to.
  var reached: List<Int> = [at]
  for modifier in @modifiers {
    for start in copy reached {
      next = start + 2 * modifier.parts.size
      if modifier.is_at(runs, start, @is_hidden) and not reached.has(next) { reached.push(next) }
    }
  }

  (try reached[1..].filter(start => @is_at(runs, start, owner)).max()) + length
}

// Unless its thing is hidden, a word is only followed by a pause that it has in the name.
fn Modifier.is_at(self, runs: [Text], at: Int, is_hidden: Bool) -> Bool {
  for i, part in @parts {
    if runs.get(at + 2 * i) != part { return false }
    gap = runs.get(at + 2 * i + 1) else return false
    if not is_hidden and not pauses_in(gap).all(pause => @pauses.has(pause)) { return false }
  }

  true
}

// Words and gaps take turns, so a name's words are at every second position.
fn Alias.is_at(self, runs: [Text], at: Int, owner: Id) -> Bool {
  claim if @is_loose() { result == has_words_at(runs, at, @words) }

  if @fit == :own_noun and @thing != owner { return false }
  for i, word in @words {
    if runs.get(at + 2 * i) != word { return false }
    if i > 0 and not @can_span_a_pause and has_pause(runs[at + 2 * i - 1]) { return false }
  }

  @article is not some(article) or (at >= 2 and runs[at - 2] == article.word)
}

fn words_of(name: Str) -> List<Text> {
  runs_of(name).filter(run => starts_with_a_word(run)).map(run => fold(run))
}

// Text is compared without its case, the way that its accents were typed, or what's invisible.
// `unicode.name_key` would also trim a gap, and so lose a line break's pause.
fn fold(text: Str) -> Text {
  shown = unicode.split_where(text, c => unicode.is_default_ignorable(c)).join("")
  unicode.nfc(unicode.fold_full(unicode.nfd(shown)))
}

fn has_pause(text: Str) -> Bool { not pauses_in(text).is_empty() }

fn pauses_in(text: Str) -> List<Char> { text.chars.filter(c => ".,;:!?…–—()\n".chars.has(c)) }

// Splits text into words and the gaps between them.
fn runs_of(text: Str) -> List<Str> {
  var runs = List<Str>(), rest = text
  while not rest.is_empty() {
    is_word = starts_with_a_word(rest)
    (run, after) = unicode.split_prefix_where(rest, c => if is_word {
      can_continue_a_word(c)
    } else {
      not can_begin_a_word(c)
    })

    runs.push(run)
    rest = after
  }

  runs
}

fn starts_with_a_word(text: Str) -> Bool {
  text.chars.first() is some(first) and can_begin_a_word(first)
}

// A mark goes with what's before it, and many emoji end in one.
fn can_begin_a_word(c: Char) -> Bool {
  unicode.is_word_char(c)
    and unicode.mark_category(c) is none
    and not unicode.is_default_ignorable(c)
}

// A soft hyphen doesn't end a word, but a zero-width space does.
fn can_continue_a_word(c: Char) -> Bool {
  unicode.is_word_char(c) or (unicode.is_default_ignorable(c) and c != '\u{200b}')
}

// A sentence ends at the first space after a full stop, or at a line break.
fn cut_at_sentence_end(gap: Str) -> (Str, Str)? {
  stop = try gap.bytes.find_where(c => c is '.' | '!' | '?' | '\n')
  space = stop + try gap.bytes[stop..].find_where(c => c.is_space())
  (gap[..space], unicode.split_prefix_where(gap[space..], c => c.is_space()).1)
}
