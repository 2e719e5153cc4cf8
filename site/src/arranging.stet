// Adding things and moving them about, with a sensible guess wherever the writer hasn't said.
import ./rules/nesting { Id, Place, Relation }
import ./rules/story { Story }
import ./rules/thing { Kind, Thing, can_hold }
import ./rules/world { Refusal, World, inside }

// Something that's put with a holder goes inside it if it has an inside, and otherwise on top.
pub fn usual_place(world: World, holder: Id) -> Place {
  if has_inside(world, holder) { inside(holder) } else { Place { holder, relation: :on } }
}

fn has_inside(world: World, id: Id) -> Bool {
  thing = world.at(id)
  thing.kind != :object or thing.lid != :lidless or world.holds_any(inside(id))
}

// It goes inside the selected thing if that has an inside, and otherwise beside it.
pub fn add_object(edit story: Story, selected: Id) -> Id {
  world = story.now()
  is_beside = world.at(selected).kind == :door or not has_inside(world, selected)
  place = if is_beside { world.place_of(selected) } else { inside(selected) }
  story.add(Thing { name: fresh_name(world, :object) }, place)
}

// A new room comes with a door, so that it isn't cut off from the start.
pub fn add_room(edit story: Story, selected: Id) -> Id {
  world = story.now()
  room = story.add(Thing { name: fresh_name(world, :room), kind: :room, is_glowing: true }, none)
  _ = story.add(new_door(world, room), inside(world.room_of(selected)))
  room
}

pub fn add_door(edit story: Story, selected: Id) -> Id {
  world = story.now()
  here = world.room_of(selected)
  story.add(new_door(world, world.all_of(:room).last_where(room => room != here)), inside(here))
}

fn new_door(world: World, leads_to: Id?) -> Thing {
  Thing { name: fresh_name(world, :door), kind: :door, lid: :closed, leads_to }
}

fn fresh_name(world: World, kind: Kind) -> Text {
  var name = "new {kind.name}", number = 1
  while world.ids.any(id => world.name_of(id) == name) {
    number += 1
    name = "new {kind.name} {number}"
  }

  name
}

// Makes a move in the outline, which knows of holders and neighbors but not of in, on and under.
pub fn rearrange(edit story: Story, id: Id, holder: Id?, before: Id?) {
  world = story.now()
  match holder {
    some(found) if world.place_of(id)?.holder != found => story.move(id, usual_place(world, found))
    none if world.at(id).kind != :room => fail Refusal.does_not_fit
    else => {}
  }

  story.start.reorder(id, before)
}

fn can_go(world: World, id: Id, to: Place) -> Bool {
  is_own = to.holder == id or world.contains(id, to.holder)
  not is_own and can_hold(world.at(to.holder).kind, to.relation, world.at(id).kind)
}

// The ways in which a thing could be put with a holder, from top to bottom.
pub fn places_at(world: World, id: Id, holder: Id) -> List<Place> {
  sides = [Relation.on, Relation.inside, Relation.under]
  sides.map(relation => Place { holder, relation }).filter(to => can_go(world, id, to))
}
