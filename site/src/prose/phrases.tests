import random
import unicode
import ./pieces { plain, sentence }
import ./random_names { any_article }
import ../rules/thing { Thing }
import ../rules/world { inside }

fn introduced(name: Str, adjectives: [Literal] = []) -> Text {
  var world = World("hall")
  id = world.add(Thing { name }, inside(1))
  plain(sentence("_ _ here.", [a(world, id, adjectives: adjectives), is_or_are(world, [id])]))
}

expect introduced("lamp") == "A lamp is here."
expect introduced("iron key") == "An iron key is here."
expect introduced("hourglass") == "An hourglass is here."
expect introduced("chest", adjectives: ["open"]) == "An open chest is here."
expect introduced("matches") == "Some matches are here."
expect introduced("box of matches") == "A box of matches is here."
expect introduced("Mr Jones") == "Mr Jones is here."
expect introduced("an herb") == "An herb is here."
expect introduced("a box", adjectives: ["open"]) == "An open box is here."
expect introduced("some Roman coins") == "Some Roman coins are here."
expect introduced("some luggage", adjectives: ["closed"]) == "Some closed luggage is here."
expect introduced("the Ark", adjectives: ["open"]) == "The open Ark is here."
expect introduced(" your \u{a0}hat ") == "Your hat is here."
expect introduced("The Ark", adjectives: ["open"]) == "The Ark (open) is here."
expect introduced("a-frame") == "An a-frame is here."
expect introduced("the") == "A the is here."
expect noun("the Sword of Dawn") == "Sword" and noun("a") == "a"
expect plain(listed([words("a"), words("b"), words("c")])) == "a, b and c"

const fronts: List<Text> = [
  "", "old ", "small, bent ", "walk in ", "slip on ", "old (very) ", "2 ", "🔑 ",
]

const tails: List<Text> = [
  "",
  " of dreams",
  " to the stables",
  " for Anna",
  " from some ruins",
  " with teeth",
  " in a bottle",
  " on the stairs",
  " under your pillows",
  " (two halves)",
  " 2",
  " 🔑",
]

test "a name's noun is the word that the rest describe, in any case or spacing" (seed: u64) {
  var rng = random.new(seed)
  word = if rng.below(2) == 0 { "key" } else { "keys" }
  name = fronts[rng.below(fronts.size)] + word + tails[rng.below(tails.size)]
  expect noun(any_article(edit rng) + name) == word
  expect noun(name.replace(" ", " \u{a0}")) == word
  expect noun(unicode.upper(name)) == unicode.upper(word)
  expect introduced(name).ends_with(if word == "key" { " is here." } else { " are here." })
}
