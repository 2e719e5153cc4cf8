// Names for generated tests, which share nouns, begin one another and are typed with any article.
import random
import ../rules/nesting { Id }
import ../rules/thing { Thing }
import ../rules/world { World, player }

pub const articles: List<Text> = [
  "",
  "a ",
  "an ",
  "some ",
  "the ",
  "your ",
  "A ",
  "An ",
  "Some ",
  "The ",
  "Your ",
  "a \u{a0}",
]

pub table Sample | name: Str           | noun: Str {
  key            | "key"               | "key"
  iron_key       | "iron key"          | "key"
  cellar_key     | "cellar key"        | "key"
  key_to_cellar  | "key to the cellar" | "key"
  key_ring       | "key ring"          | "ring"
  cellar         | "cellar"            | "cellar"
  door           | "door"              | "door"
  cellar_door    | "cellar door"       | "door"
  front_door     | "front door"        | "door"
  sword_of_dawn  | "Sword of Dawn"     | "sword"
  sword_of_dusk  | "Sword Of Dusk"     | "sword"
  rusty_sword    | "rusty sword"       | "sword"
  room           | "room"              | "room"
  living_room    | "living room"       | "room"
  room_of_clocks | "Room of Clocks"    | "room"
}

// Gives each thing a different sample's name, and says which.
pub fn rename_all(edit world: World, edit rng: random.Rng) -> Map<Id, Sample> {
  things = world.ids.filter(id => id != player)
  var given = Map<Id, Sample>()
  for i, sample in rng.sample(Sample.all, things.size) {
    id = things[i]
    world.replace(id, Thing { ..world.at(id), name: any_article(edit rng) + sample.name })
    given[id] = sample
  }

  given
}

pub fn any_article(edit rng: random.Rng) -> Text { one_of(edit rng, articles) }

pub fn one_of<T: Copy>(edit rng: random.Rng, choices: [T]) -> T { choices[rng.below(choices.size)] }

pub fn any_words(edit rng: random.Rng, choices: [Text], fewest: Int, most: Int) -> List<Text> {
  var said = List<Text>()
  for _ in 0..rng.between(fewest, most) { said.push(one_of(edit rng, choices)) }
  said
}
