const hall = 1

test "only things that make sense there can be put in a place" {
  var world = World("hall")
  table_top = Place { holder: world.add(Thing { name: "table" }, inside(hall)), relation: :on }
  door = world.add(Thing { name: "door", kind: :door }, inside(hall))

  expect world.add(Thing { name: "cup" }, none) fails Refusal.does_not_fit
  expect world.add(Thing { name: "cup" }, inside(door)) fails Refusal.does_not_fit
  expect world.add(Thing { name: "twin", kind: :player }, inside(hall)) fails Refusal.does_not_fit
  expect world.move(door, table_top) fails Refusal.does_not_fit
  expect world.move(hall, table_top) fails Refusal.does_not_fit

  world.move(player, table_top)
  expect world.room_of(player) == hall
  expect world.move(table_top.holder, inside(player)) fails Refusal.contains_itself
}

test "the player can't be deleted, even along with something else" {
  var world = World("hall")
  expect world.remove(player) fails Refusal.holds_the_player
  expect world.remove(hall) fails Refusal.holds_the_player
}

test "a lock forgets a deleted key, and a door a deleted room" {
  var world = World("hall")
  yard = world.add(Thing { name: "yard", kind: :room }, none)
  key = world.add(Thing { name: "key" }, inside(yard))
  door = world.add(Thing { name: "door", kind: :door, key, leads_to: yard }, inside(hall))
  expect world.key_of(door) == key and world.far_side(door) == yard

  world.remove(yard)
  _ = world.add(Thing { name: "shed", kind: :room }, none)
  expect world.key_of(door) is none and world.far_side(door) is none
}

test "things are listed in the order that they're put" {
  var world = World("hall")
  cup = world.add(Thing { name: "cup" }, inside(hall))
  jug = world.add(Thing { name: "jug" }, inside(hall))
  world.reorder(jug, cup)
  world.reorder(player, none)
  expect world.contents(inside(hall)) == [jug, cup, player]
}

test "a saved world is refused unless each thing has one location that can hold it" {
  var world = World("hall")
  box = world.add(Thing { name: "box" }, inside(hall))
  _ = world.add(Thing { name: "coin" }, Place { holder: box, relation: :under })
  saved = json.encode(world)
  expect json.try_decode<World>(saved) == world

  under_the_box = `{"place":{"holder":2,"relation":"under"},"depth":2}`
  (was, damaged) = each(
    (under_the_box, `{"place":null,"depth":0}`),
    (under_the_box, `{"place":{"holder":9,"relation":"under"},"depth":2}`),
    (under_the_box, `{"place":{"holder":3,"relation":"under"},"depth":2}`),
    (under_the_box, `{"place":{"holder":0,"relation":"under"},"depth":2}`),
    (`"ids":[1,0,2,3]`, `"ids":[1,0,2,3,3]`),
    (`"ids":[1,0,2,3]`, `"ids":[1,0,2]`),
    (`"next_id":4`, `"next_id":3`),
  )
  expect saved.contains(was) and json.try_decode<World>(saved.replace(was, damaged)) is none
}
