import random
import ./description { describe, held_back }
import ./pieces { plain }
import ../examples { Example }
import ../rules/actions { options }
import ../rules/exploring { explore }
import ../rules/helpers { hall, hall_with_rug, rug, top_of, under }
import ../rules/model { Model }
import ../rules/nesting { Relation }
import ../rules/obstacles { hindrance }
import ../rules/playthrough { replay }
import ../rules/problems { find_problems }
import ../rules/random_worlds { random_puzzle, random_world }
import ../rules/route { route }
import ../rules/senses { Sense }
import ../rules/thing { Thing }
import ../rules/world { inside }

fn named(world: World, name: Str) -> Id {
  world.ids.first_where(id => world.name_of(id) == name) else panic("no {name}")
}

fn route_to(world: World, name: Str) -> List<Text> {
  found = route(world, explore(world), named(world, name)) else panic("no route")
  commands(found).map(it => plain(it))
}

fn explain_dead_end(explored: Exploration, target: Id) -> List<Phrase> {
  word_dead_end(explored, target).map(it => it.with_names(explored.played.start))
}

test "the conjuror's escape reads as commands" {
  expect route_to(Example.conjuror.story().start, "roses") == [
    "Open the purse",
    "Unlock the trunk with the hairpin",
    "Open the trunk",
    "Climb out of the trunk",
    "Open the glass tank",
    "Climb out of the glass tank",
    "Lift the rabbit",
    "Take the stage key",
    "Unlock the stage door with the stage key",
    "Open the stage door",
    "Go through the stage door to the dressing room",
  ]
}

test "a route's words take each key, or what holds it, before they unlock with it" (seed: u64) {
  world = random_puzzle(seed)
  explored = explore(world)
  for target in world.ids {
    found = route(world, explored, target) else continue
    said = commands(found).map(it => plain(it))
    expect said.size == found.steps.size
    for i, step in found.steps {
      :unlock(lock, key) = step else continue
      expect said[i] == "Unlock the {world.name_of(lock)} with the {world.name_of(key)}"
      model = Model(replay(world, found.steps[..i]).now)
      held =
        model.ids().first_where(id => model.is_in_hand(id) and (id == key or model.holds(id, key)))
      expect held is some(it)
        and (world.is_in_hand(it) or said[..i].has("Take the {world.name_of(it)}"))
    }
  }
}

test "a bed is looked under from outside, and reached out from underneath" {
  var world = World("hall")
  bed = world.add(Thing { name: "bed", is_fixed: true }, inside(hall))
  _ = world.add(Thing { name: "slipper" }, under(bed))
  expect route_to(world, "slipper") == ["Look under the bed"]
  world.move(player, under(bed))
  expect route_to(world, "slipper") == ["Reach out from under the bed"]
}

test "a player who sits in an open trunk looks under it, or reaches if it's glass" {
  (is_transparent, step) = each((false, "Look under the trunk"), (true, "Reach under the trunk"))
  var world = World("hall")
  trunk = world.add(Thing { name: "trunk", lid: :open, is_transparent }, inside(hall))
  _ = world.add(Thing { name: "key" }, under(trunk))
  world.move(player, inside(trunk))
  expect route_to(world, "key") == [step]
}

test "the conjuror doesn't lift the trunk while locked inside it" {
  var world = Example.conjuror.story().start
  _ = world.add(Thing { name: "coin" }, under(named(world, "trunk")))
  expect route_to(world, "coin") == [
    "Open the purse",
    "Unlock the trunk with the hairpin",
    "Open the trunk",
    "Look under the trunk",
  ]
}

// How README.md words getting at what's under a thing.
fn way_under(model: Model, id: Id) -> Str {
  around = model.places_around(player)
  if around[0] == under(id) { return "Reach out from under" }
  bears_the_player = around.has(inside(id)) or around.has(top_of(id))
  if not model.items[id].is_fixed and not bears_the_player { return "Lift" }
  if model.items[id].is_transparent { "Reach under" } else { "Look under" }
}

test "wherever the player gets to, they only lift what's loose and doesn't bear them" (seed: u64) {
  var world = random_world(seed), rng = random.new(seed)
  objects = world.all_of(:object)
  for id in objects {
    _ = world.add(Thing { name: "speck", is_glowing: true }, under(id))
  }

  world.move(player, Place {
    holder: rng.choice(objects) else hall,
    relation: Relation.all[rng.below(3)],
  }) catch _ {
    return
  }

  var played = Playthrough(world), model = Model(world)
  for _ in 0..8 {
    for action in model.actions() {
      :lift(id) = action else continue
      expected = "{way_under(model, id)} the {world.name_of(id)}"
      expect plain(command(played.now, action)) == expected
      expect commands(replay(world, played.steps + [action])).last().map(it => plain(it))
        == expected
    }

    step = rng.choice(model.actions()) else return
    expect played.attempt(step)
    model = model.after(step)
  }
}

test "a dead end is followed round the ring of keys" {
  world = Example.smuggler.story().start
  expect explain_dead_end(explore(world), named(world, "pearls")).map(it => plain(it)) == [
    "The way to the pearls is barred by the cellar door, which takes the cellar key.",
    "The way to the cellar key is barred by the strongbox, which takes the small key.",
    "The way to the small key is barred by the cellar door, which takes the cellar key.",
    "So the cellar key can never be had.",
  ]
}

test "every dead end and problem can be put into words" (seed: u64) {
  world = random_world(seed)
  explored = explore(world)
  for id in world.ids.filter(id => id != player and not explored.has_reached(id)) {
    expect not explain_dead_end(explored, id).is_empty()
  }

  for problem in find_problems(explored) {
    expect plain(explain_problem(world, problem)).ends_with(".")
  }
}

test "a notice names each hidden thing once, and nothing that's perceived" {
  note = "Dust. The key, the coin and your diary lie under the rug, with the iron key on top."
  hidden: List<Text> = ["a brass key", "iron key", "coin", "coin", "gold coin", "your diary"]
  world = hall_with_rug(note, [], hidden)
  [said] = held_back(world, rug) else panic("one sentence is held back")
  expect plain(explain_held_back(world, said))
    .ends_with("can’t perceive the brass key, the iron key, the coin and your diary.")
}

// Every description, button, reason, route and check, with a space before each, in lower case.
fn all_that_is_said(world: World) -> Text {
  buttons = world.ids.flat_map(id => options(world, id)).map(action => command(world, action))
  (all_but_the_buttons(world) + buttons).map(it => " {plain(it)}").join("").lower_ascii()
}

fn all_but_the_buttons(world: World) -> List<Phrase> {
  explored = explore(world)
  var said = describe(world).paragraphs.flat_map(it => it)
  for id in world.ids.filter(id => id != player) {
    said += Sense.all
      .filter_map(sense => hindrance(world, id, sense))
      .map(found => explain_hindrance(world, found))
    said += match route(world, explored, id) {
      some(found) => commands(found)
      none => explain_dead_end(explored, id)
    }
  }

  said + find_problems(explored).map(problem => explain_problem(world, problem))
}

test "the marks for putting and climbing change no description, route or problem" (seed: u64) {
  var world = random_puzzle(seed)
  marked = all_but_the_buttons(world)
  for id in copy world.ids {
    world.replace(id, Thing {
      ..world.at(id),
      takes_in: false,
      takes_on: false,
      takes_under: false,
      is_climbable: false,
    })
  }

  expect all_but_the_buttons(world) == marked
}

// What's said in place of "a", "an open", "a closed" and "the", for each article that can be typed.
const readings: List<(Text, Text, Text, Text)> = [
  ("a", "an open", "a closed", "the"),
  ("an", "an open", "a closed", "the"),
  ("some", "some open", "some closed", "the"),
  ("the", "the open", "the closed", "the"),
  ("your", "your open", "your closed", "your"),
]

test "a typed article takes the place of the page's own, and changes nothing else" (seed: u64) {
  var world = random_world(seed), rng = random.new(seed), expected = all_that_is_said(world)
  for id in world.ids.filter(id => id != player) {
    name = copy world.at(id).name
    (typed, open, closed, definite) = readings[rng.below(readings.size)]
    world.replace(id, Thing { ..world.at(id), name: "{typed} {name}" })
    for (was, now) in [("the", definite), ("a", typed), ("an open", open), ("a closed", closed)] {
      expected = expected.replace(" {was} {name}", " {now} {name}")
      expected = expected.replace(" {was} unlit {name}", " {now} unlit {name}")
    }

    expected = expected.replace(" an unlit {name}", " {open.replace("open", "unlit")} {name}")
  }

  expect all_that_is_said(world) == expected
}
