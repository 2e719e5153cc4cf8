import random
import ./pieces { plain }
import ../rules/helpers { add_door, hall, names, under }
import ../rules/thing { Thing }
import ../rules/world { inside }

fn house() -> World {
  var world = World("hall")
  cellar = world.add(Thing { name: "cellar", kind: :room }, none)
  _ = world.add(Thing { name: "iron key" }, inside(cellar))
  _ = world.add(Thing { name: "brass key" }, inside(hall))
  _ = world.add(Thing { name: "Mrs. Pell" }, inside(cellar))
  _ = add_door(edit world, "cellar door", hall, cellar)
  world
}

fn named_in(note: Str) -> List<Text> {
  world = house()
  names(world, Glossary(world).pieces(note, hall).filter_map(piece => piece.thing))
}

fn split(note: Str) -> List<Text> { Glossary(house()).sentences(note, hall).map(it => plain(it)) }

expect named_in("The Cellar  Door hides the cellar.") == ["cellar door", "cellar"]
expect named_in("The key’s bow is like the IRON KEY's.") == ["brass key", "iron key"]
expect named_in("A monkey in the hallway.").is_empty()
expect split("") == []

expect split(`Ask Mrs. Pell. "Why?" It weighs 1.5 kg`)
  == ["Ask Mrs. Pell.", `"Why?"`, "It weighs 1.5 kg"]

expect split("Dust\n\nCobwebs…") == ["Dust", "Cobwebs…"]
expect split("Baker St.\nLondon") == ["Baker St.", "London"]

test "of two names that differ only in their article, a note means the one that it spells out" {
  var world = World("hall")
  for name in ["a key", "your key", "key"] { _ = world.add(Thing { name }, inside(hall)) }
  found = Glossary(world).pieces("Key: your key, A key, that key.", hall).filter_map(it => it.thing)
  expect names(world, found) == ["key", "your key", "a key", "key"]
}

test "in a thing's own note, its noun is itself, but not as part of another's name" {
  var world = house()
  own = world.add(Thing { name: "small key" }, inside(hall))
  _ = world.add(Thing { name: "the key" }, under(own))
  _ = world.add(Thing { name: "key ring" }, under(own))
  found = Glossary(world).pieces("The key, iron key and key ring.", own).filter_map(it => it.thing)
  expect names(world, found) == ["small key", "iron key", "key ring"]
}

test "no word of a note is lost, added, split or run into the next" (note: Text) {
  expect unicode.words(split(note).join(" ")) == unicode.words(note)
}

const openings: List<Text> = ["", "— ", "- ", "“", "« ", "🔥 ", "Mr. ", "St. "]
const middles: List<Text> = ["Ivo left", "Ivo met Dr. Watt", "Ivo paid Ms. Fry 1.5 florins"]
const endings: List<Text> = [".", "!", "?", "?”", ".)", "...", " with the cellar."]

test "a note is cut into just the sentences that it was written from" (seed: u64) {
  var rng = random.new(seed), written = List<Text>()
  for _ in 0..4 {
    written.push([openings, middles, endings].map(it => it[rng.below(it.size)]).join(""))
  }

  for between in [" ", "  ", "\n\n"] { expect split(written.join(between)) == written }
}
