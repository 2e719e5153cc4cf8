// How things are named and listed in English.
import unicode
import ./articles { Article, split_article }
import ./pieces { Phrase, bare_name, fill, is_about, is_made_of, words }
import ../rules/nesting { Id, Relation }
import ../rules/world { World, player }

// Joins them as in "a, b and c".
pub fn listed(items: [Phrase]) -> Phrase {
  claim is_made_of(result, items)

  var phrase = Phrase()
  for i, item in items {
    if i > 0 {
      phrase.extend(words(if i == items.size - 1 { " and " } else { ", " }))
    }

    phrase.extend(item)
  }

  phrase
}

pub table preposition(relation: Relation) -> Literal {
  :inside => "in"
  :on     => "on"
  :under  => "under"
}

// As in "the lamp", "your diary" or "Excalibur".
pub fn the(world: World, id: Id) -> Phrase {
  claim is_about(result, [id])

  name = world.name_of(id)
  named = bare_name(world, id)
  if is_proper(name) { return named }
  words(if split_article(name).0 == Article.your { "your " } else { "the " }) + named
}

// As in "a lamp", "an open chest", "some matches", "your closed diary", "Excalibur" or
// "Sting (closed, unlit)".
pub fn a(world: World, id: Id, adjectives: [Literal] = []) -> Phrase {
  claim is_about(result, [id])

  name = world.name_of(id)
  named = bare_name(world, id)
  if is_proper(name) {
    return if adjectives.is_empty() {
      named
    } else {
      fill("_ (_)", [named, joined(adjectives, ", ")])
    }
  }

  article = words(indefinite_article(name, adjectives.first() else "").word)
  if adjectives.is_empty() { return fill("_ _", [article, named]) }
  fill("_ _ _", [article, joined(adjectives, " "), named])
}

fn joined(adjectives: [Literal], separator: Literal) -> Phrase {
  claim is_about(result, [])

  var phrase = Phrase()
  for i, adjective in adjectives {
    if i > 0 { phrase.extend(words(separator)) }
    phrase.extend(words(adjective))
  }

  phrase
}

fn indefinite_article(name: Str, adjective: Str) -> Article {
  match split_article(name).0 {
    some(:a | :an) if not adjective.is_empty() => a_or_an(adjective)
    some(own) => own
    none if is_plural(name) => :partitive
    none => a_or_an(if adjective.is_empty() { name } else { adjective })
  }
}

// The verb that agrees with these things.
pub fn is_or_are(world: World, ids: [Id]) -> Phrase {
  claim is_about(result, [])

  words(if ids.size > 1 or ids.any(id => is_plural(world.name_of(id))) { "are" } else { "is" })
}

// The word that says what a thing is. It's "key" in "brass key", "key to the cellar" and "key 2".
pub fn noun(name: Str) -> Str { split_at_noun(name).1 }

// The words between a name's article and its noun, and then the noun.
pub fn split_at_noun(name: Str) -> (List<Str>, Str) {
  (_, bare) = split_article(name)
  said = unicode.words(if bare.ends_with(")") { bare.cut_last('(').0 } else { bare })
  var size = min(1, said.size)
  while size < said.size and not begins_a_qualifier(said[size..]) { size += 1 }
  at = said[..size].find_last_where(word => word.chars.any(c => unicode.is_letter(c)))
    else return ([], bare)
  (said[..at], said[at])
}

// A lower-case noun's regular plural, and each word whose regular plural it is. Its ending can't
// tell which it needs: "atlas" is one thing, and "bananas" are several.
pub fn other_numbers(word: Str) -> List<Text> {
  singulars = [("s", ""), ("es", ""), ("ies", "y")].filter_map(
    ((many, one)) => word.strip_suffix(many).map(stem => stem + one)
  )
  [plural(word)] + singulars.filter(it => not it.is_empty() and plural(it) == word)
}

fn plural(word: Str) -> Text {
  if ["s", "x", "z", "ch", "sh"].any(ending => word.ends_with(ending)) { return word + "es" }
  if word.strip_suffix("y") is some(stem) and ends_with_consonant(stem) { return stem + "ies" }
  word + "s"
}

fn ends_with_consonant(text: Str) -> Bool {
  text.bytes.last() is some(last) and "bcdfghjklmnpqrstvwxyz".has(last)
}

// "In" and "on" need an article after them, or a "walk in wardrobe" would be a walk.
fn begins_a_qualifier(said: [Str]) -> Bool {
  [first, second, ..] = said else return false
  match first.lower_ascii() {
    "of" | "to" | "for" | "from" | "with" => true
    "in" | "on" | "under" => Article.all.any(it => it.word == second.lower_ascii())
    else => false
  }
}

// A writer marks a proper name with a capital, and it then takes no article.
fn is_proper(name: Str) -> Bool {
  name.chars.first() is some(first) and unicode.is_upper(first)
}

const quantities: List<Text> = ["few", "many", "dozen", "hundred", "thousand"]

// "A thermos" is one thing whatever its ending, but "a dozen eggs" are several.
fn is_typed_as_one(name: Str) -> Bool {
  said = unicode.split_where(name, c => not unicode.is_letter(c))
  split_article(name).0 is some(:a | :an) and not said.any(it => quantities.has(it.lower_ascii()))
}

fn is_plural(name: Str) -> Bool {
  if is_typed_as_one(name) { return false }
  word = noun(name)
  is_singular = ["ss", "us", "is", "as", "lens"].any(ending => word.ends_with(ending))
  word.ends_with("s") and not is_singular and not is_proper(name)
}

fn a_or_an(next: Str) -> Article {
  if starts_with_vowel(next) { :an } else { :a }
}

fn starts_with_vowel(text: Str) -> Bool {
  if ["hour", "heir", "honor", "honest"].any(start => text.starts_with(start)) { return true }
  if ["unic", "unif", "use", "uk", "eu", "ewe", "one"].any(start => text.starts_with(start)) {
    return false
  }

  text.bytes.first() is some('a' | 'e' | 'i' | 'o' | 'u')
}
