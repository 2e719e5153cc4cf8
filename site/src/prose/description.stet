// What the game would print for the player, wherever they are.
import ./notes { Glossary }
import ./phrases { a, is_or_are, listed, preposition, the }
import ./pieces { Phrase, Piece, fill, full_name, is_about, is_own, mentions, sentence, words }
import ../rules/nesting { Id, Place }
import ../rules/senses {
  Sense, can_perceive, can_see, can_touch, enclosure, has_a_barrier, has_light, nearest_barrier,
  nearest_barrier_blocks, touchable, visible, what_is_touched_in_the_light_is_seen,
}
import ../rules/world { World, inside, player }

part proofs/description

pub type Paragraph = List<Phrase>

pub data Description { title: Phrase, paragraphs: List<Paragraph> }

pub fn describe(world: World) -> Description {
  claim names_only_the_perceived(world, result.title)
  claim every paragraph in result.paragraphs {
    every said in paragraph { names_only_the_perceived(world, said) }
  }

  // The page's own wording has no unmarked names, and all else is from the note of something seen.
  claim is_own(result.title)
  claim every paragraph in result.paragraphs {
    quotes_only_the_seen(world, Glossary(world), paragraph)
  }

  // Nothing that's perceived is left out, whatever the notes say.
  claim every id in world.ids {
    if world.at(id).kind == :room and can_see(world, id) { mentions(result.title, id) }
  }

  claim every id in world.ids {
    if world.at(id).kind is :object | :door and can_perceive(world, id) {
      any paragraph in result.paragraphs {
        any said in paragraph { is_own(said) and mentions(said, id) }
      }
    }
  }

  around = enclosure(world, player, :sight) else panic("the player is always in a room")
  glossary = Glossary(world)
  drafts = if has_light(world) {
    by_sight(world, glossary, around)
  } else {
    by_feel(world, glossary)
  }

  // Every sentence passes through here, whoever wrote it.
  paragraphs = drafts.map(draft => fair_part(world, draft))
  prove covers_the_perceived(world, paragraphs)

  // The only room that can be seen is the one whose walls stop the player's sight.
  prove every id in world.ids {
    if world.at(id).kind == :room and can_see(world, id) { id == around.holder }
  }

  Description {
    title: title(world, around.holder),
    paragraphs: paragraphs.filter(it => not it.is_empty()),
  }
}

// The sentences of a thing's note that name something which the player can't perceive now.
pub fn held_back(world: World, id: Id) -> List<Phrase> {
  Glossary(world).sentences(world.at(id).note, id).filter(said => not is_fair(world, said))
}

// The things that hold a sentence back. "The key" waits for any of the keys that it could mean.
pub fn awaited(world: World, said: [Piece]) -> List<Id> {
  said.flat_map(piece => match piece.thing {
    some(id) if not can_perceive(world, id) => [id] + piece.namesakes
    else => []
  })
}

pub spec fn names_only_the_perceived(world: World, phrase: [Piece]) -> Bool {
  every piece in phrase {
    if piece.thing is some(id) { can_see(world, id) or can_touch(world, id) }
  }
}

pub spec fn quotes_only_the_seen(world: World, glossary: Glossary, paragraph: [Phrase]) -> Bool {
  every said in paragraph { is_own(said) or is_from_a_seen_note(world, glossary, said) }
}

pub spec fn is_from_a_seen_note(world: World, glossary: Glossary, said: Phrase) -> Bool {
  opaque

  any id, thing in world.things {
    can_see(world, id) and glossary.sentences(thing.note, id).has(said)
  }
}

fn fair_part(world: World, draft: Paragraph) -> Paragraph {
  claim every said in result { draft.has(said) and names_only_the_perceived(world, said) }
  claim every id: Id {
    if introduces(world, draft, id) { introduces(world, result, id) }
  }

  draft.filter(said => is_fair(world, said))
}

fn is_fair(world: World, phrase: [Piece]) -> Bool {
  claim result == names_only_the_perceived(world, phrase)

  phrase.all(piece => piece.thing is not some(id) or can_perceive(world, id))
}

fn title(world: World, walls: Id) -> Phrase {
  claim names_only_the_perceived(world, result)

  if can_see(world, walls) { full_name(world, walls) } else { words("darkness") }
}

fn by_sight(world: World, glossary: Glossary, around: Place) -> List<Paragraph> {
  proved require has_light(world) and nearest_barrier(world, player, :sight) == around
  claim every paragraph in result { quotes_only_the_seen(world, glossary, paragraph) }
  claim covers_the_perceived(world, result)

  proof what_is_seen_is_walked(world, around)
  seen = visible(world)
  nearby = world.contents(around).filter(id => world.at(id).kind == :object)
  paragraphs: List<Paragraph> = [
    position(world) + note(world, glossary, around.holder) + light_sources(world, around.holder),
    surroundings(world, glossary, nearby),
    doors(world, glossary, seen, :sight),
    belongings(world, glossary),
  ]

  proof four_paragraphs_cover_all(world, around, paragraphs)
  paragraphs
}

fn by_feel(world: World, glossary: Glossary) -> List<Paragraph> {
  proved require not has_light(world)
  claim every paragraph in result { quotes_only_the_seen(world, glossary, paragraph) }
  claim covers_the_perceived(world, result)

  proof what_is_felt_is_walked(world)
  [
    [sentence("It is pitch dark, and you can’t see a thing.")] + position(world),
    doors(world, glossary, touchable(world), :touch),
    belongings(world, glossary),
  ]
}

// Says what the player is in, on or under, as far outward as they can tell.
fn position(world: World) -> Paragraph {
  claim every said in result { is_own(said) }
  claim every id: Id {
    if is_known_holder(world, id) { introduces(world, result, id) }
  }

  var places = Phrase(), inner = player
  while world.place_of(inner) is some(place) and can_perceive(world, place.holder) {
    invariant is_sound(world, places) and (inner == player or world.nesting.encloses(inner, player))
    invariant every id: Id {
      if is_known_holder(world, id) { mentions(places, id) or world.nesting.encloses(id, inner) }
    }

    is_room = world.at(place.holder).kind == :room
    if is_room and not has_light(world) { break }
    holder = if is_room { the(world, place.holder) } else { introduce(world, place.holder) }
    pattern: Literal = if places.is_empty() { "_ _" } else { ", _ _" }
    places.append(fill(pattern, [words(preposition(place.relation)), holder]))
    proof holders_hold_in_turn(world, player, inner)
    inner = place.holder
  }

  proof no_holder_is_known_beyond(world, inner)
  if places.is_empty() { return [] }
  said = sentence("You are _.", [places])
  prove is_sound(world, said)
  [said]
}

fn light_sources(world: World, walls: Id) -> Paragraph {
  claim every said in result { is_own(said) }

  if world.at(walls).is_glowing { return [] }
  lights = visible(world).filter(id => world.at(id).is_glowing)
  [sentence("The only light comes from _.", [listed(lights.map(id => the(world, id)))])]
}

fn surroundings(world: World, glossary: Glossary, nearby: [Id]) -> Paragraph {
  proved require every id in nearby { can_perceive(world, id) }
  claim quotes_only_the_seen(world, glossary, result)
  claim every id in nearby {
    is_told(world, result, id) and has_details(world, result, id)
  }

  // What holds the player has been introduced already.
  others = nearby.filter(id => not world.contains(id, player))
  listing(world, "You can see _.", [], others) + details_of_each(world, glossary, nearby)
}

fn doors(world: World, glossary: Glossary, sensed: [Id], sense: Sense) -> Paragraph {
  proved require every id in sensed { can_perceive(world, id) }
  claim quotes_only_the_seen(world, glossary, result)
  claim every id in sensed {
    if world.at(id).kind == :door { introduces(world, result, id) }
  }

  found = sensed.filter(id => world.at(id).kind == :door)
  said = match (sense, found.size) {
    (:sight, 1) => listing(world, "The way out is _.", [], found)
    (:sight, _) => listing(world, "The ways out are _.", [], found)
    (:touch, 1) =>
      listing(world, "Within reach, along the wall, _ _.", [is_or_are(world, found)], found)
    (:touch, _) =>
      listing(world, "Within reach, along the walls, _ _.", [is_or_are(world, found)], found)
  }

  said + found.flat_map(id => note(world, glossary, id))
}

fn belongings(world: World, glossary: Glossary) -> Paragraph {
  claim quotes_only_the_seen(world, glossary, result)
  claim has_details(world, result, player)

  carried = world.contents(inside(player))
  proof what_is_in_hand_is_perceived(world)
  paragraph =
    listing(world, "You are carrying _.", [], carried) + details_of_each(world, glossary, carried)
  proof details_add_up(world, paragraph, player)
  paragraph
}

fn details_of_each(world: World, glossary: Glossary, ids: [Id]) -> Paragraph {
  proved require every id in ids { can_perceive(world, id) }
  claim quotes_only_the_seen(world, glossary, result)
  claim every id in ids { has_details(world, result, id) }

  var paragraph = Paragraph()
  for id in ids { paragraph.append(details(world, glossary, id)) }
  paragraph
}

// Says what's on, in and under a thing, and then what's on, in and under those.
fn details(world: World, glossary: Glossary, holder: Id) -> Paragraph {
  proved require can_perceive(world, holder)
  claim quotes_only_the_seen(world, glossary, result)
  claim has_details(world, result, holder)

  paragraph = note(world, glossary, holder)
    + contents(world, glossary, Place { holder, relation: :on })
    + contents(world, glossary, Place { holder, relation: :inside })
    + contents(world, glossary, Place { holder, relation: :under })
  proof details_add_up(world, paragraph, holder)
  paragraph
}

fn contents(world: World, glossary: Glossary, place: Place) -> Paragraph {
  proved require can_perceive(world, place.holder)
  claim quotes_only_the_seen(world, glossary, result)
  claim every id: Id {
    if world.place_of(id) == place and id != player and can_perceive(world, id) {
      is_told(world, result, id) and has_details(world, result, id)
    }
  }

  held = world.contents(place).filter(id => id != player and can_perceive(world, id))
  others = held.filter(id => not world.contains(id, player))
  further = details_of_each(world, glossary, held)
  first = others.first() else return further
  is_out_of_reach = can_touch(world, place.holder) and not can_touch(world, first)
  pattern: Literal = if is_out_of_reach { "_ _, out of reach, _ _." } else { "_ _ _ _." }
  lead = [words(preposition(place.relation)), the(world, place.holder), is_or_are(world, others)]
  listing(world, pattern, lead, others) + further
}

// A sentence that ends by introducing some things, if there are any.
fn listing(world: World, pattern: Literal, lead: [Phrase], ids: [Id]) -> Paragraph {
  proved require every part in lead { is_sound(world, part) }
  proved require every id in ids { can_perceive(world, id) }
  claim every said in result { is_own(said) }
  claim every id in ids { introduces(world, result, id) }

  if ids.is_empty() { return [] }
  [sentence(pattern, lead + [introduce_all(world, ids)])]
}

// A note says how a thing looks, so it isn't read out in the dark.
fn note(world: World, glossary: Glossary, id: Id) -> Paragraph {
  claim every said in result { is_from_a_seen_note(world, glossary, said) }

  if can_see(world, id) { glossary.sentences(world.at(id).note, id) } else { [] }
}

fn introduce_all(world: World, ids: [Id]) -> Phrase {
  claim is_about(result, ids)

  listed(ids.map(id => introduce(world, id)))
}

// A lock can't be told from a latch by looking, so what's locked is only called closed.
fn introduce(world: World, id: Id) -> Phrase {
  claim is_about(result, [id])

  var adjectives: List<Literal> = match world.at(id).lid {
    :lidless => []
    :open => ["open"]
    :closed | :locked => ["closed"]
  }

  if world.at(id).is_unlit() { adjectives.push("unlit") }
  a(world, id, adjectives: adjectives)
}
