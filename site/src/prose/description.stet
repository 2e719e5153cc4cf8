// What the game would print for the player, wherever they are.
import ./notes { Glossary }
import ./phrases { a, is_or_are, listed, preposition, the }
import ./pieces { Phrase, Piece, fill, full_name, sentence, words }
import ../rules/nesting { Id, Place, Relation }
import ../rules/senses {
  can_perceive, can_see, can_touch, enclosure, has_light, touchable, visible,
}
import ../rules/world { World, inside, player }

pub type Paragraph = List<Phrase>

pub data Description { title: Phrase, paragraphs: List<Paragraph> }

pub fn describe(world: World) -> Description {
  claim names_only_the_perceived(world, result.title)
  claim every paragraph in result.paragraphs {
    every said in paragraph { names_only_the_perceived(world, said) }
  }

  around = enclosure(world, player, :sight) else panic("the player is always in a room")
  glossary = Glossary(world)
  drafts = if has_light(world) {
    by_sight(world, glossary, around)
  } else {
    by_feel(world, glossary)
  }

  // Every sentence passes through here, whoever wrote it.
  paragraphs = drafts.map(draft => draft.filter(said => is_fair(world, said)))
  Description {
    title: title(world, around.holder),
    paragraphs: paragraphs.filter(it => not it.is_empty()),
  }
}

// The sentences of a thing's note that name something which the player can't perceive now.
pub fn held_back(world: World, id: Id) -> List<Phrase> {
  Glossary(world).sentences(world.at(id).note, id).filter(said => not is_fair(world, said))
}

// The things that hold a sentence back. "The key" waits for any of the keys that it could mean.
pub fn awaited(world: World, said: [Piece]) -> List<Id> {
  said.flat_map(piece => match piece.thing {
    some(id) if not can_perceive(world, id) => [id] + piece.namesakes
    else => []
  })
}

pub spec fn names_only_the_perceived(world: World, phrase: [Piece]) -> Bool {
  every piece in phrase {
    if piece.thing is some(id) { can_see(world, id) or can_touch(world, id) }
  }
}

fn is_fair(world: World, phrase: [Piece]) -> Bool {
  claim result == names_only_the_perceived(world, phrase)

  phrase.all(piece => piece.thing is not some(id) or can_perceive(world, id))
}

fn title(world: World, walls: Id) -> Phrase {
  claim names_only_the_perceived(world, result)

  if can_see(world, walls) { full_name(world, walls) } else { words("darkness") }
}

fn by_sight(world: World, glossary: Glossary, around: Place) -> List<Paragraph> {
  seen = visible(world)
  nearby = world.contents(around).filter(id => world.at(id).kind == :object)
  [
    position(world) + note(world, glossary, around.holder) + light_sources(world, around.holder),
    surroundings(world, glossary, nearby),
    doors(world, glossary, seen, "The way out _ _.", "The ways out _ _."),
    belongings(world, glossary),
  ]
}

fn by_feel(world: World, glossary: Glossary) -> List<Paragraph> {
  [
    [sentence("It is pitch dark, and you can’t see a thing.")] + position(world),
    doors(
      world,
      glossary,
      touchable(world),
      "Within reach, along the wall, _ _.",
      "Within reach, along the walls, _ _.",
    ),
    belongings(world, glossary),
  ]
}

// Says what the player is in, on or under, as far outward as they can tell.
fn position(world: World) -> Paragraph {
  var places = List<Phrase>(), inner = player
  while world.place_of(inner) is some(place) and can_perceive(world, place.holder) {
    is_room = world.at(place.holder).kind == :room
    if is_room and not has_light(world) { break }
    holder = if is_room { the(world, place.holder) } else { introduce(world, place.holder) }
    pattern: Literal = if places.is_empty() { "_ _" } else { ", _ _" }
    places.push(fill(pattern, [words(preposition(place.relation)), holder]))
    inner = place.holder
  }

  if places.is_empty() { [] } else { [sentence("You are _.", [places.flat_map(it => it)])] }
}

fn light_sources(world: World, walls: Id) -> Paragraph {
  if world.at(walls).is_glowing { return [] }
  lights = visible(world).filter(id => world.at(id).is_glowing)
  [sentence("The only light comes from _.", [listed(lights.map(id => the(world, id)))])]
}

fn surroundings(world: World, glossary: Glossary, nearby: [Id]) -> Paragraph {
  // What holds the player has been introduced already.
  others = nearby.filter(id => not world.contains(id, player))
  var paragraph = Paragraph()
  if not others.is_empty() {
    paragraph.push(sentence("You can see _.", [introduce_all(world, others)]))
  }

  for id in nearby { paragraph.append(details(world, glossary, id)) }
  paragraph
}

fn doors(
  world: World,
  glossary: Glossary,
  sensed: [Id],
  one: Literal,
  several: Literal,
) -> Paragraph {
  found = sensed.filter(id => world.at(id).kind == :door)
  if found.is_empty() { return [] }
  pattern = if found.size == 1 { one } else { several }
  [sentence(pattern, [is_or_are(world, found), introduce_all(world, found)])]
    + found.flat_map(id => note(world, glossary, id))
}

fn belongings(world: World, glossary: Glossary) -> Paragraph {
  carried = world.contents(inside(player))
  if carried.is_empty() { return [] }
  [sentence("You are carrying _.", [introduce_all(world, carried)])]
    + carried.flat_map(id => details(world, glossary, id))
}

// Says what's on, in and under a thing, and then what's on, in and under those.
fn details(world: World, glossary: Glossary, holder: Id) -> Paragraph {
  var paragraph = note(world, glossary, holder)
  for relation in [Relation.on, Relation.inside, Relation.under] {
    held = world.contents(Place { holder, relation })
      .filter(id => id != player and can_perceive(world, id))
    others = held.filter(id => not world.contains(id, player))
    if others.first() is some(first) {
      is_out_of_reach = can_touch(world, holder) and not can_touch(world, first)
      place = fill("_ _", [words(preposition(relation)), the(world, holder)])
      parts = [place, is_or_are(world, others), introduce_all(world, others)]
      paragraph.push(
        sentence(if is_out_of_reach { "_, out of reach, _ _." } else { "_ _ _." }, parts)
      )
    }

    for id in held { paragraph.append(details(world, glossary, id)) }
  }

  paragraph
}

// A note says how a thing looks, so it isn't read out in the dark.
fn note(world: World, glossary: Glossary, id: Id) -> Paragraph {
  if can_see(world, id) { glossary.sentences(world.at(id).note, id) } else { [] }
}

fn introduce_all(world: World, ids: [Id]) -> Phrase { listed(ids.map(id => introduce(world, id))) }

// A lock can't be told from a latch by looking, so what's locked is only called closed.
fn introduce(world: World, id: Id) -> Phrase {
  adjective: Literal = match world.at(id).lid {
    :lidless => ""
    :open => "open"
    :closed | :locked => "closed"
  }

  a(world, id, adjective: adjective)
}
