const room = 0
const chest = 1
const box = 2
const coin = 3

fn inside(holder: Id) -> Place { Place { holder, relation: :inside } }

fn coin_in_box_in_chest() -> Nesting {
  var nesting = Nesting()
  nesting.add(room, none)
  nesting.add(chest, inside(room))
  nesting.add(box, inside(chest))
  nesting.add(coin, inside(box))
  nesting
}

test "a thing can't go in, on or under itself or anything that it holds" {
  var nesting = coin_in_box_in_chest()
  for holder in [chest, box, coin] {
    for relation in Relation.all { expect not nesting.move(chest, Place { holder, relation }) }
  }

  expect nesting == coin_in_box_in_chest()
}

test "what a thing holds goes with it" {
  var nesting = coin_in_box_in_chest()
  expect nesting.move(box, inside(room))
  expect nesting.contains(box, coin) and not nesting.contains(chest, coin)
  expect nesting.move(chest, Place { holder: coin, relation: :under })
  expect nesting.depth_of(chest) == 3
}

test "removing a thing removes what it holds" {
  var nesting = coin_in_box_in_chest()
  nesting.remove(box)
  expect [room, chest, box, coin].filter(id => nesting.has(id)) == [room, chest]
}

test "a saved nesting is refused if two things hold each other" {
  saved = json.encode(coin_in_box_in_chest())
  expect json.try_decode<Nesting>(saved) == coin_in_box_in_chest()
  expect json.try_decode<Nesting>(saved.replace(`"holder":0`, `"holder":2`)) is none
}
