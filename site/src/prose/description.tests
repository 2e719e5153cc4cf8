import random
import unicode
import ./pieces { plain }
import ./random_names { Sample, any_article, any_words, one_of, rename_all }
import ../rules/helpers { add_door, dark_hall, hall, hall_with_rug, rug, top_of, under }
import ../rules/random_worlds { random_world }
import ../rules/thing { Thing }

fn told(world: World) -> List<Text> {
  description = describe(world)
  [plain(description.title)]
    + description.paragraphs.map(it => it.map(said => plain(said)).join(" "))
}

// The paragraph that tells of the rug, in `hall_with_rug`.
fn told_of_rug(note: Str, in_view: [Text], hidden: [Text]) -> Text {
  told(hall_with_rug(note, in_view, hidden))[2]
}

test "a lamp in a glass case is described as the light, and as out of reach" {
  var world = dark_hall()
  desk = world.add(Thing { name: "desk" }, inside(hall))
  case = world.add(Thing { name: "case", lid: :locked, is_transparent: true }, top_of(desk))
  _ = world.add(Thing { name: "lamp", is_glowing: true }, inside(case))
  _ = world.add(Thing { name: "coin" }, under(desk))
  _ = add_door(edit world, "gate", hall, world.add(Thing { name: "yard", kind: :room }, none))

  expect told(world) == [
    "hall",
    "You are in the hall. The only light comes from the lamp.",
    "You can see a desk. On the desk is a closed case. In the case, out of reach, is a lamp.",
    "The way out is a closed gate.",
  ]
}

test "in the dark, only what can be felt is described" {
  var world = dark_hall()
  bed = world.add(Thing { name: "bed" }, inside(hall))
  _ = world.add(Thing { name: "pillow" }, top_of(bed))
  bag = world.add(Thing { name: "bag", lid: :open }, inside(player))
  _ = world.add(Thing { name: "marbles" }, inside(bag))
  world.move(player, top_of(bed))

  expect told(world) == [
    "darkness",
    "It is pitch dark, and you can’t see a thing. You are on a bed.",
    "You are carrying an open bag. In the bag are some marbles.",
  ]
}

test "from inside a wardrobe, the room is only described while it's open" {
  var world = World("hall")
  wardrobe = world.add(Thing { name: "wardrobe", lid: :closed }, inside(hall))
  _ = world.add(Thing { name: "candle", is_glowing: true }, inside(wardrobe))
  world.move(player, inside(wardrobe))
  expect told(world) == [
    "wardrobe",
    "You are in a closed wardrobe. The only light comes from the candle.",
    "You can see a candle.",
  ]

  world.revise(wardrobe, Thing { name: "wardrobe", lid: :open })
  expect told(world)
    == ["hall", "You are in an open wardrobe, in the hall.", "In the wardrobe is a candle."]
}

test "a thing that's switched off is introduced as unlit, after its lid" {
  var world = World("hall")
  for thing in [
    Thing { name: "lantern" },
    Thing { name: "a lamp", lid: :locked },
    Thing { name: "torch", is_glowing: true },
    Thing { name: "candles", lid: :open },
    Thing { name: "your pipe" },
    Thing { name: "Sting", lid: :closed },
    Thing { name: "Glamdring" },
  ] {
    _ = world.add(Thing { ..thing, has_switch: true }, inside(hall))
  }

  expect told(world)[2]
    == "You can see an unlit lantern, a closed unlit lamp, a torch, some open unlit candles, your unlit pipe, Sting (closed, unlit) and Glamdring (unlit)."
}

test "a writer's sentence is held back until the player can perceive what it names" {
  var world = hall_with_rug("It is faded. The key has left a dent.", [], ["brass key"])
  expect told(world)[2] == "You can see a rug. It is faded."
  expect held_back(world, rug).map(it => plain(it)) == ["The key has left a dent."]

  world.revise(rug, Thing { ..world.at(rug), is_lifted: true })
  expect told(world)[2]
    == "You can see a rug. It is faded. The key has left a dent. Under the rug is a brass key."
}

test "a sentence with Mr. or Dr. in it is held back whole" {
  note = "Mr. Brown hid the key. It is faded. The key was left by Dr. Pell on Sunday."
  expect told_of_rug(note, [], ["key"]) == "You can see a rug. It is faded."
}

test "a sentence keeps the space after a dash or a dot that it begins with" {
  expect told_of_rug("Wait . . . no. — It has:\n- moths", [], [])
    == "You can see a rug. Wait . . . no. — It has: - moths"
}

test "the words name all that's perceived, and nothing else" (seed: u64) {
  var world = random_world(seed)
  gossip = world.ids.map(id => "Beware of {world.at(id).name}!").join(" ")
  world.revise(4, Thing { ..world.at(4), note: gossip })
  text = told(world).join(" ")
  for id in world.all_of(:object) + world.all_of(:door) {
    expect text.contains(world.at(id).name) == can_perceive(world, id)
  }

  for room in world.all_of(:room) {
    expect text.contains(world.at(room).name) == can_see(world, room)
  }
}

test "a harmless note is told once if its thing is seen, and otherwise not at all" (seed: u64) {
  var world = random_world(seed)
  things = world.ids.filter(id => id != player)
  for id in things {
    world.revise(id, Thing { ..world.at(id), note: "Remark {id}." })
  }

  said = describe(world).paragraphs.flat_map(it => it).map(it => plain(it))
  for id in things {
    expect said.count(it => it == "Remark {id}.") == if can_see(world, id) { 1 } else { 0 }
  }
}

test "a hidden thing isn't given away by a note that uses another article" {
  expect told_of_rug("The brass key is under it.", ["iron key"], ["a brass key"])
    == "You can see a rug and an iron key."
}

test "a note names a thing just when it's perceived, whatever either one's article" (seed: u64) {
  var world = random_world(seed), rng = random.new(seed)
  samples = rename_all(edit world, edit rng)
  candle = world.add(Thing { name: "candle", is_glowing: true }, inside(player))
  for id, sample in samples {
    gossip = "Beware of {any_article(edit rng)}{sample.name}!"
    world.revise(candle, Thing { ..world.at(candle), note: gossip })
    expect told(world).join(" ").contains(gossip) == can_perceive(world, id)
  }
}

test "the key to the cellar is a key, and not a cellar" {
  name = each("key to the cellar", "Key Of Dawn", "key (brass)", "key 2", "brass key 🔑")
  var world = hall_with_rug("The key is under it.", [], [])
  key = world.add(Thing { name, note: "It smells of the cellar." }, under(rug))
  _ = world.add(Thing { name: "cellar", kind: :room }, none)
  expect told(world)[2] == "You can see a rug."

  world.move(key, inside(hall))
  expect not told(world)[2].contains("smells")
}

test "a shortened name means a thing in view, unless it's a hidden thing's whole name" {
  note = "The brass key is cold. The small key is under it."
  expect told_of_rug(note, ["large brass key"], ["small brass key"])
    == "You can see a rug and a large brass key. The brass key is cold."
  expect told_of_rug(note, ["large brass key"], ["brass key"])
    == "You can see a rug and a large brass key. The small key is under it."
}

test "a hidden thing isn't given away in the other number" {
  note = "Two keys lie under it. So does a coin. Rubies glint. Boxes rattle. It hides no keyhole."
  expect told_of_rug(note, [], ["key", "some coins", "ruby", "box of matches"])
    == "You can see a rug. It hides no keyhole."
}

test "the number as typed beats the other number, and a longer match beats both" {
  note =
    "The key is cold. It is not flat. A note is under it. Coins are scarce. Gold coins are scarcer."
  expect told_of_rug(note, ["iron key", "silver coin"], ["some keys", "some notes", "gold coin"])
    == "You can see a rug, an iron key and a silver coin. The key is cold. It is not flat. Coins are scarce."
}

test "a shortened name that's in view is only read across a pause that it has" {
  in_view = each("small, bent brass key", "small brass key (bent)")
  expect told_of_rug("It is small. Key below.", [in_view], ["key"]).ends_with(" It is small.")
  expect told_of_rug("Mr. Key waves.", ["Mr. John Key"], ["key"]).ends_with(" Mr. Key waves.")
}

test "a word with an apostrophe is kept or left out whole" {
  expect told_of_rug("The maid’s key is under it.", ["cook’s key"], ["key"])
    == "You can see a rug and a cook’s key."
}

test "a name of many words is found by any of them, without trying every choice" {
  front = List.filled_by(100, i => "w{i}").join(" ")
  expect told_of_rug("The w7 w50 w99 keys. The w50 key.", ["w50 key"], ["{front} key"])
    == "You can see a rug and a w50 key. The w50 key."
}

test "the word room alone isn't a mention of the living room" {
  var world = World("kitchen")
  kitchen = world.room_of(player)
  note = "This room smells of soup. The living room is quieter."
  world.revise(kitchen, Thing { ..world.at(kitchen), note })
  beyond = world.add(Thing { name: "living room", kind: :room }, none)
  _ = world.add(Thing { name: "archway", kind: :door, leads_to: beyond }, inside(kitchen))
  expect told(world)[1] == "You are in the kitchen. This room smells of soup."
}

test "in the front door's note, the door is the front door" {
  var world = World("hall")
  yard = world.add(Thing { name: "yard", kind: :room }, none)
  shed = world.add(Thing { name: "shed", kind: :room }, none)
  front = add_door(edit world, "front door", hall, yard)
  _ = add_door(edit world, "door", yard, shed)
  world.revise(front, Thing { ..world.at(front), note: "The door is painted green." })
  expect told(world).last() == "The way out is a closed front door. The door is painted green."
}

test "a hidden thing's whole name holds a sentence back, though its noun is in view" {
  hidden = each("key", "a key", "The Key")
  expect told_of_rug("The key is under it.", ["iron key"], [hidden])
    == "You can see a rug and an iron key."
}

test "your diary isn't given away by the old diary's note" {
  var world = World("hall")
  note = "The diary is torn. Your diary is under it."
  cover = world.add(Thing { name: "old diary", note }, inside(hall))
  _ = world.add(Thing { name: "your diary" }, under(cover))
  expect told(world)[2] == "You can see an old diary. The diary is torn."
}

test "a hidden name isn't read as the start of a longer one that's across a pause" {
  var world = World("hall")
  cellar = world.add(Thing { name: "cellar", kind: :room }, none)
  _ = add_door(edit world, "cellar door", hall, cellar)
  pause = each(". ", ", ", "\n", " – ")
  note = "The cellar  door sticks. Below is the cellar{pause}door and all."
  world.revise(hall, Thing { ..world.at(hall), note })
  expect told(world)[1].starts_with("You are in the hall. The cellar  door sticks.")
  expect not told(world)[1].contains("Below")
}

test "a hidden name isn't given away by sharing its first word with a name that's in view" {
  (seen, hidden, note) = each(
    ("red box", "box of matches", "The red box of matches is under it."),
    ("cellar door", "door key", "The cellar door key is under it."),
  )
  expect told_of_rug(note, [seen, "iron key"], [hidden])
    == "You can see a rug, a {seen} and an iron key."
}

test "a hidden name is found across a line break, or with its accents typed another way" {
  note = each("The café\nkey is here.", "The cafe\u{301} key is here.")
  expect told_of_rug(note, ["iron key"], ["café key"]) == "You can see a rug and an iron key."
}

test "a hidden name is found if it has no letters, or a note only types them another way" {
  (name, gossip) = each(
    ("🔑", "The 🔑 is under it."),
    ("the ???", "The ??? is under it."),
    ("🗝\u{fe0f}", "The 🗝 is under it."),
    ("key", "The 🗝\u{fe0f}key is under it."),
    ("lantern", "The lan\u{ad}tern is under it."),
    ("flask", "The \u{fb02}ask is under it."),
    ("Straße", "STRASSE is written under it."),
  )
  var world = hall_with_rug("I ❤\u{fe0f} it. {gossip}", [], [name])
  expect told(world)[2] == "You can see a rug. I ❤\u{fe0f} it."

  world.revise(rug, Thing { ..world.at(rug), is_lifted: true })
  expect told(world)[2].contains(gossip)
}

test "a hidden name is found though a byte order mark was pasted into it" {
  (name, note) = each(
    ("a\u{feff}x\0", "Beware: a\u{feff}x\0"),
    ("old lan\u{feff}tern", "The lanterns are under it."),
    ("a\u{feff}key", "The key is under it."),
  )
  expect told_of_rug(note, [], [name]) == "You can see a rug."
}

test "a hidden name is held back, whatever it's made of" (before: Text, letter: Char, after: Text) {
  name = "{before}x{letter}{after}"
  expect not held_back(hall_with_rug("Beware: {name}", [], [name]), rug).is_empty()
}

// Each row has ways to type what a reader would take for the same thing.
const lookalikes: List<List<Text>> = [
  ["key", "KEY", "k\u{ad}ey", "ke\u{2060}y"],
  ["café", "cafe\u{301}", "CAFÉ"],
  ["flask", "\u{fb02}ask"],
  ["straße", "STRASSE"],
  ["ναός", "ΝΑΌΣ"],
  ["🗝", "🗝\u{fe0f}"],
  ["🔑"],
  ["???"],
  ["#"],
]

const spaces: List<Text> = [" ", "  ", "\u{a0}", "\n"]
const borders: List<Text> = [" ", "\u{200b}", "_", "“", "—", "❤\u{fe0f}", "(", "/"]

test "a hidden name is held back however it's typed, and whatever sets it off" (seed: u64) {
  var rng = random.new(seed), name = "", said = ""
  for i, ways in rng.sample(lookalikes, rng.between(1, 3)) {
    name += " " + one_of(edit rng, ways)
    if i > 0 { said += one_of(edit rng, spaces) }
    said += one_of(edit rng, ways)
  }

  (before, after) = (one_of(edit rng, borders), one_of(edit rng, borders))
  note = "It is{before}dusty{after}here. Beware of{before}{said}{after}"
  var world = hall_with_rug(note, [], [])
  hidden = world.add(Thing { name }, under(rug))
  expect told(world)[2].starts_with("You can see a rug. It is{before}dusty{after}here.")
  expect held_back(world, rug).any(it => awaited(world, it).has(hidden))

  world.move(hidden, top_of(rug))
  expect held_back(world, rug).is_empty()
}

test "any one character that shows is held back, if it's a hidden name" (sign: Char) {
  if not unicode.is_printable(sign) or unicode.is_default_ignorable(sign) { return }
  if sign.is_space() { return }
  expect not held_back(hall_with_rug("Beware: {sign}", [], ["{sign}"]), rug).is_empty()
}

// The things that a sample's name or noun could mean in the owner's note, by README.md's rules.
fn meanings(samples: Map<Id, Sample>, owner: Id, spelling: Str) -> List<Id> {
  if samples[owner].noun == spelling { return [owner] }
  by_name = samples.keys().filter(id => samples[id].name == spelling)
  if not by_name.is_empty() or spelling == "room" { return by_name }
  samples.keys().filter(id => samples[id].noun == spelling)
}

fn is_your(text: Str, spelling: Str) -> Bool {
  text == "your {spelling}" or text == "Your {spelling}"
}

test "a sentence is held back just when all that its words could mean is hidden" (seed: u64) {
  var world = random_world(seed), rng = random.new(seed)
  samples = rename_all(edit world, edit rng)
  spellings = samples.values().flat_map(sample => [Text(sample.name), Text(sample.noun)])
  for owner in samples.keys().filter(id => can_see(world, id)) {
    for spelling in spellings {
      said = any_article(edit rng) + spelling
      gossip = "Beware of {said}!"
      world.revise(owner, Thing { ..world.at(owner), note: gossip })
      yours =
        world.ids.filter(id => is_your(said, spelling) and is_your(world.name_of(id), spelling))
      meant = if yours.is_empty() { meanings(samples, owner, spelling) } else { yours }
      is_held = not meant.is_empty() and not meant.any(id => can_perceive(world, id))
      held = held_back(world, owner)
      expect held.map(it => plain(it)) == if is_held { [gossip] } else { [] }
      if is_held { expect awaited(world, held[0]) == meant }
    }
  }
}

// So few words that names made of them often overlap, or lie within one another.
const overlapping: List<Text> = ["box", "key", "door", "case"]

// Each stretch of a sentence's words that's one of the names, as its start and its end.
fn stretches(said: [Text], names: [List<Text>]) -> List<(Int, Int)> {
  var found = List<(Int, Int)>()
  for start in 0..said.size {
    for end in start + 1..=said.size {
      if names.any(name => name == said[start..end]) { found.push((start, end)) }
    }
  }

  found
}

test "a hidden name is only printed as part of a name that's perceived" (seed: u64) {
  var rng = random.new(seed), seen = List<List<Text>>(), hidden = List<List<Text>>()
  for _ in 0..3 {
    seen.push(any_words(edit rng, overlapping, 1, 3))
    hidden.push(any_words(edit rng, overlapping, 1, 3))
  }

  var world = hall_with_rug("", seen.map(it => it.join(" ")), hidden.map(it => it.join(" ")))
  for _ in 0..20 {
    said = any_words(edit rng, overlapping, 1, 6)
    gossip = "Beware of {said.join(" ")}!"
    world.revise(rug, Thing { name: "rug", note: gossip })
    fair = stretches(said, seen)

    // A shortened name only wins by being longer, which here means that it has two words.
    shortened = seen.flat_map(name => name[..name.size - 1].map(it => [it] + name[name.size - 1..]))
    fair_if_longer = stretches(said, shortened)
    gives_away = stretches(said, hidden).any(((start, end)) => {
      covers = fair + fair_if_longer.filter(((from, to)) => to - from > end - start)
      not covers.any(((from, to)) => from <= start and end <= to)
    })

    is_printed = told(world)[2].contains(gossip)
    if gives_away { expect not is_printed }
    if seen.has(said) { expect is_printed }
  }
}
