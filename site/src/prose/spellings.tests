// Shortened names, and a noun's plural or singular.
import random
import ./description { awaited, describe, held_back }
import ./helpers { told_of_rug }
import ./pieces { plain }
import ./random_names { any_words, one_of }
import ../rules/helpers as builders { hall, hall_with_rug, rug, under }
import ../rules/nesting { Id }
import ../rules/thing { Thing }
import ../rules/world { World, inside }

test "a shortened name means a thing in view, unless it's a hidden thing's whole name" {
  note = "The brass key is cold. The small key is under it."
  expect told_of_rug(note, ["large brass key"], ["small brass key"])
    == "You can see a rug and a large brass key. The brass key is cold."
  expect told_of_rug(note, ["large brass key"], ["brass key"])
    == "You can see a rug and a large brass key. The small key is under it."
}

test "a hidden thing isn't given away in the other number" {
  note = "Two keys lie under it. So does a coin. Rubies glint. Boxes rattle. It hides no keyhole."
  expect told_of_rug(note, [], ["key", "some coins", "ruby", "box of matches"])
    == "You can see a rug. It hides no keyhole."
}

test "the number as typed beats the other number, and a longer match beats both" {
  note =
    "The key is cold. It is not flat. A note is under it. Coins are scarce. Gold coins are scarcer."
  expect told_of_rug(note, ["iron key", "silver coin"], ["some keys", "some notes", "gold coin"])
    == "You can see a rug, an iron key and a silver coin. The key is cold. It is not flat. Coins are scarce."
}

test "a shortened name that's in view is only read across a pause that it has" {
  in_view = each("small, bent brass key", "small brass key (bent)")
  expect told_of_rug("It is small. Key below.", [in_view], ["key"]).ends_with(" It is small.")
  expect told_of_rug("Mr. Key waves.", ["Mr. John Key"], ["key"]).ends_with(" Mr. Key waves.")
}

test "a word with an apostrophe is kept or left out whole" {
  expect told_of_rug("The maid’s key is under it.", ["cook’s key"], ["key"])
    == "You can see a rug and a cook’s key."
}

test "a name of many words is found by any of them, without trying every choice" {
  front = List.filled_by(100, i => "w{i}").join(" ")
  expect told_of_rug("The w7 w50 w99 keys. The w50 key.", ["w50 key"], ["{front} key"])
    == "You can see a rug and a w50 key. The w50 key."
}

// The rest go by a model that lists every way to spell each name. Its plurals are written out, so
// it shares no rule with the code.

// `near_miss` only looks like one of the two.
data Noun { one: Text, many: Text, near_miss: Text }

const nouns: List<Noun> = [
  Noun { one: "key", many: "keys", near_miss: "keies" },
  Noun { one: "ruby", many: "rubies", near_miss: "rubys" },
  Noun { one: "note", many: "notes", near_miss: "not" },
  Noun { one: "glass", many: "glasses", near_miss: "glas" },
  Noun { one: "box", many: "boxes", near_miss: "boxs" },
  Noun { one: "topaz", many: "topazes", near_miss: "topazs" },
  Noun { one: "torch", many: "torches", near_miss: "torchs" },
  Noun { one: "dish", many: "dishes", near_miss: "dishs" },
  Noun { one: "cloth", many: "cloths", near_miss: "clothes" },
  Noun { one: "pie", many: "pies", near_miss: "pi" },
  Noun { one: "room", many: "rooms", near_miss: "roomes" },
  Noun { one: "tea-tray", many: "tea-trays", near_miss: "teas-tray" },
]

const adjectives: List<Text> = ["old", "red", "red-hot", "cook’s"]

// A name is its `front`, its noun and its `tail`.
data Named { id: Id, front: List<Text>, noun: Noun, is_plural: Bool, tail: Text, is_hidden: Bool }

fn phrase(front: [Text], noun: Str, tail: Str) -> Text { (front + [Text(noun)]).join(" ") + tail }

// Five things that share two nouns, some in view and some under the rug.
fn furnish(edit world: World, edit rng: random.Rng) -> List<Named> {
  shared = rng.sample(nouns, 2)
  article = one_of(edit rng, ["", "some ", "The "])
  var things = List<Named>()
  for _ in 0..5 {
    front = any_words(edit rng, adjectives + [shared[0].one], 0, 3)
    noun = one_of(edit rng, shared)
    tail = Text(one_of(edit rng, ["", "", " of dawn", " 2"]))
    (is_plural, is_hidden) = (rng.below(2) == 0, rng.below(2) == 0)
    name = article + phrase(front, if is_plural { noun.many } else { noun.one }, tail)
    id = world.add(Thing { name }, if is_hidden { under(rug) } else { inside(hall) })
    things.push(Named { id, front, noun, is_plural, tail, is_hidden })
  }

  things
}

// The lowest rank wins. It goes by the number, and then is 0 for a noun in its own thing's note, 1
// for a whole name and 2 for a shortened one.
data Spelling { text: Text, rank: (Bool, Int), thing: Id, is_hidden: Bool }

fn spellings(things: [Named], owner: Id) -> List<Spelling> {
  var all = List<Spelling>()
  for thing in things {
    var fronts: List<List<Text>> = [[]]
    for word in thing.front { fronts += fronts.map(front => front + [word]) }
    if thing.noun.one == "room" { _ = fronts.remove(0) }

    for (noun, is_plural) in [(thing.noun.one, false), (thing.noun.many, true)] {
      var ways = fronts.map(front => (phrase(front, noun, ""), 2))
      ways.push((phrase(thing.front, noun, thing.tail), 1))
      if thing.id == owner { ways.push((noun, 0)) }
      for (text, closeness) in ways {
        rank = (is_plural != thing.is_plural, closeness)
        all.push(Spelling { text, rank, thing: thing.id, is_hidden: thing.is_hidden })
      }
    }
  }

  all
}

// The hidden things that some words mean, if they're a spelling and mean nothing in view.
fn given_away(all: [Spelling], text: Str) -> List<Id> {
  fitting = all.filter(it => it.text == text)
  best = fitting.filter(it => fitting.all(other => it.rank <= other.rank))
  if best.all(it => it.is_hidden) { Set.of(best.map(it => it.thing)).map(id => id) } else { [] }
}

fn is_printed(edit world: World, owner: Id, text: Str) -> Bool {
  note = "Mind {text}!"
  world.replace(owner, Thing { ..world.at(owner), note })
  describe(world).paragraphs.any(paragraph => paragraph.any(said => plain(said) == note))
}

test "each spelling of a name is held back just when all that it fits best is hidden" (seed: u64) {
  var world = hall_with_rug("", [], []), rng = random.new(seed)
  things = furnish(edit world, edit rng)
  owner = one_of(edit rng, [rug] + things.filter(it => not it.is_hidden).map(it => it.id))
  all = spellings(things, owner)
  for text in Set.of(all.map(it => it.text)) {
    meant = given_away(all, text)
    expect is_printed(edit world, owner, text) == meant.is_empty()
    expect held_back(world, owner).flat_map(said => awaited(world, said)) == meant
  }

  for thing in things { expect is_printed(edit world, owner, thing.noun.near_miss) }
}

test "in any run of words, a hidden spelling is only printed within one that's in view" (
  seed: u64,
) {
  var world = hall_with_rug("", [], []), rng = random.new(seed)
  things = furnish(edit world, edit rng)
  all = spellings(things, rug)
  words = adjectives + things.flat_map(it => [it.noun.one, it.noun.many]) + ["of dawn", "2"]
  for _ in 0..20 {
    said = any_words(edit rng, words, 0, 6)
    var fair = List<(Int, Int)>(), unfair = List<(Int, Int)>()
    for start in 0..said.size {
      for end in start + 1..=said.size {
        text = said[start..end].join(" ")
        if not all.any(it => it.text == text) { continue }
        if given_away(all, text).is_empty() {
          fair.push((start, end))
        } else {
          unfair.push((start, end))
        }
      }
    }

    if unfair.any(((start, end)) => not fair.any(((from, to)) => from <= start and end <= to)) {
      expect not is_printed(edit world, rug, said.join(" "))
    }
  }
}
