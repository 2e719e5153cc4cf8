// Which thing a note's words are taken to mean, and so which of its sentences are held back.
import random
import ./description { awaited, held_back }
import ./helpers { house, told, told_of_rug }
import ./pieces { plain }
import ./random_names { Sample, any_article, any_words, rename_all }
import ../rules/helpers as builders { add_door, hall, hall_with_rug, names, rug, under }
import ../rules/random_worlds { random_world }
import ../rules/senses { can_see }
import ../rules/thing { Thing }
import ../rules/world { inside }

fn named_in(note: Str) -> List<Text> {
  world = house()
  names(world, Glossary(world).pieces(note, hall).filter_map(piece => piece.thing))
}

expect named_in("The Cellar  Door hides the cellar.") == ["cellar door", "cellar"]
expect named_in("The key’s bow is like the IRON KEY's.") == ["brass key", "iron key"]
expect named_in("A monkey in the hallway.").is_empty()

test "of two names that differ only in their article, a note means the one that it spells out" {
  var world = World("hall")
  for name in ["a key", "your key", "key"] { _ = world.add(Thing { name }, inside(hall)) }
  found = Glossary(world).pieces("Key: your key, A key, that key.", hall).filter_map(it => it.thing)
  expect names(world, found) == ["key", "your key", "a key", "key"]
}

test "in a thing's own note, its noun is itself, but not as part of another's name" {
  var world = house()
  own = world.add(Thing { name: "small key" }, inside(hall))
  _ = world.add(Thing { name: "the key" }, under(own))
  _ = world.add(Thing { name: "key ring" }, under(own))
  found = Glossary(world).pieces("The key, iron key and key ring.", own).filter_map(it => it.thing)
  expect names(world, found) == ["small key", "iron key", "key ring"]
}

test "a writer's sentence is held back until the player can perceive what it names" {
  var world = hall_with_rug("It is faded. The key has left a dent.", [], ["brass key"])
  expect told(world)[2] == "You can see a rug. It is faded."
  expect held_back(world, rug).map(it => plain(it)) == ["The key has left a dent."]

  world.replace(rug, Thing { ..world.at(rug), is_lifted: true })
  expect told(world)[2]
    == "You can see a rug. It is faded. The key has left a dent. Under the rug is a brass key."
}

test "a hidden thing isn't given away by a note that uses another article" {
  expect told_of_rug("The brass key is under it.", ["iron key"], ["a brass key"])
    == "You can see a rug and an iron key."
}

test "a note names a thing just when it's perceived, whatever either one's article" (seed: u64) {
  var world = random_world(seed), rng = random.new(seed)
  samples = rename_all(edit world, edit rng)
  candle = world.add(Thing { name: "candle", is_glowing: true }, inside(player))
  for id, sample in samples {
    gossip = "Beware of {any_article(edit rng)}{sample.name}!"
    world.replace(candle, Thing { ..world.at(candle), note: gossip })
    expect told(world).join(" ").contains(gossip) == can_perceive(world, id)
  }
}

test "the key to the cellar is a key, and not a cellar" {
  name = each("key to the cellar", "Key Of Dawn", "key (brass)", "key 2", "brass key 🔑")
  var world = hall_with_rug("The key is under it.", [], [])
  key = world.add(Thing { name, note: "It smells of the cellar." }, under(rug))
  _ = world.add(Thing { name: "cellar", kind: :room }, none)
  expect told(world)[2] == "You can see a rug."

  world.move(key, inside(hall))
  expect not told(world)[2].contains("smells")
}

test "the word room alone isn't a mention of the living room" {
  var world = World("kitchen")
  kitchen = world.room_of(player)
  note = "This room smells of soup. The living room is quieter."
  world.replace(kitchen, Thing { ..world.at(kitchen), note })
  beyond = world.add(Thing { name: "living room", kind: :room }, none)
  _ = world.add(Thing { name: "archway", kind: :door, leads_to: beyond }, inside(kitchen))
  expect told(world)[1] == "You are in the kitchen. This room smells of soup."
}

test "in the front door's note, the door is the front door" {
  var world = World("hall")
  yard = world.add(Thing { name: "yard", kind: :room }, none)
  shed = world.add(Thing { name: "shed", kind: :room }, none)
  front = add_door(edit world, "front door", hall, yard)
  _ = add_door(edit world, "door", yard, shed)
  world.replace(front, Thing { ..world.at(front), note: "The door is painted green." })
  expect told(world).last() == "The way out is a closed front door. The door is painted green."
}

test "a hidden thing's whole name holds a sentence back, though its noun is in view" {
  hidden = each("key", "a key", "The Key")
  expect told_of_rug("The key is under it.", ["iron key"], [hidden])
    == "You can see a rug and an iron key."
}

test "your diary isn't given away by the old diary's note" {
  var world = World("hall")
  note = "The diary is torn. Your diary is under it."
  cover = world.add(Thing { name: "old diary", note }, inside(hall))
  _ = world.add(Thing { name: "your diary" }, under(cover))
  expect told(world)[2] == "You can see an old diary. The diary is torn."
}

test "a hidden name isn't read as the start of a longer one that's across a pause" {
  var world = World("hall")
  cellar = world.add(Thing { name: "cellar", kind: :room }, none)
  _ = add_door(edit world, "cellar door", hall, cellar)
  pause = each(". ", ", ", "\n", " – ")
  note = "The cellar  door sticks. Below is the cellar{pause}door and all."
  world.replace(hall, Thing { ..world.at(hall), note })
  expect told(world)[1].starts_with("You are in the hall. The cellar  door sticks.")
  expect not told(world)[1].contains("Below")
}

test "a hidden name isn't given away by sharing its first word with a name that's in view" {
  (seen, hidden, note) = each(
    ("red box", "box of matches", "The red box of matches is under it."),
    ("cellar door", "door key", "The cellar door key is under it."),
  )
  expect told_of_rug(note, [seen, "iron key"], [hidden])
    == "You can see a rug, a {seen} and an iron key."
}

// The things that a sample's name or noun could mean in the owner's note, by README.md's rules.
fn meanings(samples: Map<Id, Sample>, owner: Id, spelling: Str) -> List<Id> {
  if samples[owner].noun == spelling { return [owner] }
  by_name = samples.keys().filter(id => samples[id].name == spelling)
  if not by_name.is_empty() or spelling == "room" { return by_name }
  samples.keys().filter(id => samples[id].noun == spelling)
}

fn is_your(text: Str, spelling: Str) -> Bool {
  text == "your {spelling}" or text == "Your {spelling}"
}

test "a sentence is held back just when all that its words could mean is hidden" (seed: u64) {
  var world = random_world(seed), rng = random.new(seed)
  samples = rename_all(edit world, edit rng)
  spellings = samples.values().flat_map(sample => [Text(sample.name), Text(sample.noun)])
  for owner in samples.keys().filter(id => can_see(world, id)) {
    for spelling in spellings {
      said = any_article(edit rng) + spelling
      gossip = "Beware of {said}!"
      world.replace(owner, Thing { ..world.at(owner), note: gossip })
      yours =
        world.ids.filter(id => is_your(said, spelling) and is_your(world.name_of(id), spelling))
      meant = if yours.is_empty() { meanings(samples, owner, spelling) } else { yours }
      is_held = not meant.is_empty() and not meant.any(id => can_perceive(world, id))
      held = held_back(world, owner)
      expect held.map(it => plain(it)) == if is_held { [gossip] } else { [] }
      if is_held { expect awaited(world, held[0]) == meant }
    }
  }
}

// So few words that names made of them often overlap, or lie within one another.
const overlapping: List<Text> = ["box", "key", "door", "case"]

// Each stretch of a sentence's words that's one of the names, as its start and its end.
fn stretches(said: [Text], names: [List<Text>]) -> List<(Int, Int)> {
  var found = List<(Int, Int)>()
  for start in 0..said.size {
    for end in start + 1..=said.size {
      if names.any(name => name == said[start..end]) { found.push((start, end)) }
    }
  }

  found
}

test "a hidden name is only printed as part of a name that's perceived" (seed: u64) {
  var rng = random.new(seed), seen = List<List<Text>>(), hidden = List<List<Text>>()
  for _ in 0..3 {
    seen.push(any_words(edit rng, overlapping, 1, 3))
    hidden.push(any_words(edit rng, overlapping, 1, 3))
  }

  var world = hall_with_rug("", seen.map(it => it.join(" ")), hidden.map(it => it.join(" ")))
  for _ in 0..20 {
    said = any_words(edit rng, overlapping, 1, 6)
    gossip = "Beware of {said.join(" ")}!"
    world.replace(rug, Thing { name: "rug", note: gossip })
    fair = stretches(said, seen)

    // A shortened name only wins by being longer, which here means that it has two words.
    shortened = seen.flat_map(name => name[..name.size - 1].map(it => [it] + name[name.size - 1..]))
    fair_if_longer = stretches(said, shortened)
    gives_away = stretches(said, hidden).any(((start, end)) => {
      covers = fair + fair_if_longer.filter(((from, to)) => to - from > end - start)
      not covers.any(((from, to)) => from <= start and end <= to)
    })

    is_printed = told(world)[2].contains(gossip)
    if gives_away { expect not is_printed }
    if seen.has(said) { expect is_printed }
  }
}
