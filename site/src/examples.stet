// The stories that come with the page.
import ./rules/nesting { Id, Place }
import ./rules/story { Story }
import ./rules/thing { Thing }
import ./rules/world { World, inside, player }

pub table Example | title: Str {
  curator         | "The Curator’s Lamp"
  conjuror        | "The Conjuror’s Trunk"
  smuggler        | "The Smuggler’s Mistake"
  blank           | "A New Story"
}

pub fn Example.story(self) -> Story {
  start = match self {
    :curator => curators_lamp()
    :conjuror => conjurors_trunk()
    :smuggler => smugglers_mistake()
    :blank => World("first room")
  } catch _ {
    panic("everything in an example fits where it's put")
  }

  Story { title: @title, start }
}

const first_room = 1

// A lamp that lights the study from its case, and is needed in the vault.
fn curators_lamp() -> World {
  var world = World("study")
  study = first_room
  world.replace(study, room("study", "Rain ticks against the shutters."))
  gallery = world.add(lit_room("gallery", "Moonlight falls from the high windows."), none)
  vault = world.add(room("vault", "The air tastes of wet stone."), none)

  desk = world.add(furniture("desk"), inside(study))
  rug = world.add(
    Thing {
      name: "rug",
      note: "One corner of the rug won’t lie flat.",
      takes_on: true,
      takes_under: true,
    },
    inside(study),
  )
  silver_key = world.add(Thing { name: "silver key" }, under(rug))
  case = world.add(Thing { ..locked("glass case", silver_key), is_transparent: true }, top_of(desk))
  _ = world.add(light("brass lamp", "The lamp burns without a flicker."), inside(case))
  _ = world.add(Thing { name: "letter" }, top_of(desk))
  _ = world.add(door("oak door", gallery), inside(study))

  tomb = world.add(
    Thing {
      ..fixture("sarcophagus"),
      lid: :closed,
      is_climbable: true,
      note: "The painted face on it is smiling. The mummy is not.",
    },
    inside(gallery),
  )
  mummy = world.add(fixture("mummy"), inside(tomb))
  iron_key = world.add(Thing { name: "iron key" }, under(mummy))
  dome =
    world.add(Thing { name: "bell jar", is_transparent: true, takes_under: true }, inside(gallery))
  _ = world.add(Thing { name: "scarab" }, under(dome))
  _ = world.add(Thing { ..door("trapdoor", vault), lid: :locked, key: iron_key }, inside(gallery))

  chest = world.add(
    Thing { ..fixture("sea chest"), lid: :closed, takes_on: true, is_climbable: true },
    inside(vault),
  )
  _ = world.add(Thing { name: "jade crown", note: "The crown is just your size." }, inside(chest))
  _ = world.add(Thing { name: "bottle of wine" }, top_of(chest))
  world
}

// The player starts in the dark, two lids deep, with a lantern that's off.
fn conjurors_trunk() -> World {
  var world = World("stage")
  stage = first_room
  world.replace(stage, lit_room("stage", "Six hundred people are holding their breath."))
  dressing_room = world.add(lit_room("dressing room", "It smells of greasepaint."), none)

  purse = world.add(Thing { name: "purse", lid: :closed }, inside(player))
  hairpin = world.add(Thing { name: "hairpin" }, inside(purse))
  _ = world.add(Thing { name: "lantern", has_switch: true }, inside(player))
  hat = world.add(Thing { name: "top hat", takes_in: true }, inside(stage))
  rabbit =
    world.add(Thing { name: "rabbit", note: "The rabbit is sitting on something." }, inside(hat))
  stage_key = world.add(Thing { name: "stage key" }, under(rabbit))
  tank = world.add(
    Thing { ..fixture("glass tank"), lid: :closed, is_transparent: true, is_climbable: true },
    inside(stage),
  )
  trunk = world.add(
    Thing { ..locked("trunk", hairpin), takes_on: true, is_climbable: true },
    inside(tank),
  )
  world.move(player, inside(trunk))
  _ = world.add(
    Thing { ..door("stage door", dressing_room), lid: :locked, key: stage_key },
    inside(stage),
  )

  dresser =
    world.add(Thing { ..fixture("dresser"), lid: :closed, takes_on: true }, inside(dressing_room))
  _ = world.add(Thing { name: "roses" }, top_of(dresser))
  _ = world.add(Thing { name: "train ticket" }, inside(dresser))
  world
}

// The cellar's key is in a strongbox whose own key is in the cellar.
fn smugglers_mistake() -> World {
  var world = World("taproom")
  taproom = first_room
  world.replace(taproom, room("taproom", "The last drinker left an hour ago."))
  cellar = world.add(room("cellar", "You can hear the sea."), none)

  bar = world.add(furniture("bar"), inside(taproom))
  _ = world.add(light("candle", ""), top_of(bar))
  barrel = world.add(
    Thing { ..fixture("barrel"), lid: :closed, takes_on: true, is_climbable: true },
    inside(cellar),
  )
  small_key = world.add(Thing { name: "small key" }, top_of(barrel))
  _ = world.add(Thing { name: "pearls" }, inside(barrel))
  strongbox = world.add(locked("strongbox", small_key), under(bar))
  cellar_key = world.add(Thing { name: "cellar key" }, inside(strongbox))
  _ = world.add(Thing { name: "ship’s cat" }, inside(taproom))
  _ = world.add(
    Thing { ..door("cellar door", cellar), lid: :locked, key: cellar_key },
    inside(taproom),
  )
  world
}

fn room(name: Str, note: Str) -> Thing { Thing { name, note, kind: :room } }

fn lit_room(name: Str, note: Str) -> Thing { Thing { ..room(name, note), is_glowing: true } }

fn door(name: Str, leads_to: Id) -> Thing { Thing { name, kind: :door, lid: :closed, leads_to } }

fn fixture(name: Str) -> Thing { Thing { name, is_fixed: true } }

fn furniture(name: Str) -> Thing {
  Thing { ..fixture(name), takes_on: true, takes_under: true, is_climbable: true }
}

fn locked(name: Str, key: Id) -> Thing { Thing { ..fixture(name), lid: :locked, key } }

fn light(name: Str, note: Str) -> Thing { Thing { name, note, is_glowing: true } }

fn top_of(holder: Id) -> Place { Place { holder, relation: :on } }

fn under(holder: Id) -> Place { Place { holder, relation: :under } }
