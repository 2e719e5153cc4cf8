// Pieces of English that remember which things they name.
import unicode
import ../rules/nesting { Id, Relation }
import ../rules/world { World, player }

// Some words, and the thing that they name, if they do. A writer's words can fit other things just
// as well, which are its `namesakes`.
pub data Piece { text: Text, thing: Id? = none, namesakes: List<Id> = [] }

pub type Phrase = List<Piece>

pub fn words(text: Str) -> Phrase { [Piece { text }] }

pub fn plain(phrase: [Piece]) -> Text { phrase.map(piece => piece.text).join("") }

// Puts the parts in place of the pattern's underscores.
pub fn fill(pattern: Str, parts: [Phrase]) -> Phrase {
  var phrase = Phrase()
  for i, between in pattern.split('_').list() {
    if i > 0 { phrase.extend(parts[i - 1]) }
    if not between.is_empty() { phrase.push(Piece { text: between }) }
  }

  phrase
}

pub fn sentence(pattern: Str, parts: [Phrase] = []) -> Phrase {
  var phrase = fill(pattern, parts)
  if not phrase.is_empty() { phrase[0].text = capitalized(phrase[0].text) }
  phrase
}

pub fn capitalized(text: Str) -> Text {
  first = unicode.first_graphemes(text, 1)
  unicode.upper(first) + text[first.size..]
}

// Joins them as in "a, b and c".
pub fn listed(items: [Phrase]) -> Phrase {
  var phrase = Phrase()
  for i, item in items {
    if i > 0 {
      phrase.extend(words(if i == items.size - 1 { " and " } else { ", " }))
    }

    phrase.extend(item)
  }

  phrase
}

pub table preposition(relation: Relation) -> Str {
  :inside => "in"
  :on     => "on"
  :under  => "under"
}

// The articles that a writer can begin a name with.
pub table Article | word: Str {
  a               | "a"
  an              | "an"
  partitive       | "some"
  the             | "the"
  your            | "your"
}

// Splits "a brass key" into its article and its bare name, "brass key". Only a word in lower case
// that has another after it is an article.
pub fn split_article(name: Str) -> (Article?, Str) {
  [first, _, ..] = unicode.words(name) else return (none, name)
  article = Article.all.first_where(it => it.word == first) else return (none, name)
  (article, unicode.trim(unicode.trim(name)[first.size..]))
}

// As in "the lamp", "your diary" or "Excalibur".
pub fn the(world: World, id: Id) -> Phrase {
  name = world.name_of(id)
  (typed, bare) = split_article(name)
  named: Phrase = [Piece { text: bare, thing: id }]
  if is_proper(name) { return named }
  words(if typed == Article.your { "your " } else { "the " }) + named
}

// As in "a lamp", "an open chest", "some matches", "your closed diary" or "Excalibur".
pub fn a(world: World, id: Id, adjective: Str = "") -> Phrase {
  name = world.name_of(id)
  (typed, bare) = split_article(name)
  named: Phrase = [Piece { text: bare, thing: id }]
  if is_proper(name) {
    return if adjective.is_empty() { named } else { named + words(" ({adjective})") }
  }

  lead = if adjective.is_empty() { "" } else { "{adjective} " }
  article = match typed {
    some(:a | :an) if not adjective.is_empty() => a_or_an(adjective)
    some(own) => own
    none => if is_plural(name) { Article.partitive } else { a_or_an(lead + name) }
  }

  words("{article.word} {lead}") + named
}

// The verb that agrees with these things.
pub fn is_or_are(world: World, ids: [Id]) -> Phrase {
  words(if ids.size > 1 or ids.any(id => is_plural(world.name_of(id))) { "are" } else { "is" })
}

// The word that says what a thing is, such as "key" for "brass key", or "box" for "box of matches".
pub fn noun(name: Str) -> Str {
  (_, bare) = split_article(name)
  unicode.words(bare.cut_text(" of ").0).last() else bare
}

// A writer marks a proper name with a capital, and it then takes no article.
fn is_proper(name: Str) -> Bool {
  name.chars.first() is some(first) and unicode.is_upper(first)
}

fn is_plural(name: Str) -> Bool {
  word = noun(name)
  is_singular = ["ss", "us", "is", "as", "lens"].any(ending => word.ends_with(ending))
  word.ends_with("s") and not is_singular and not is_proper(name)
}

fn a_or_an(next: Str) -> Article {
  if starts_with_vowel(next) { :an } else { :a }
}

fn starts_with_vowel(text: Str) -> Bool {
  if ["hour", "heir", "honor", "honest"].any(start => text.starts_with(start)) { return true }
  if ["unic", "unif", "use", "uk", "eu", "ewe", "one"].any(start => text.starts_with(start)) {
    return false
  }

  text.bytes.first() is some('a' | 'e' | 'i' | 'o' | 'u')
}
