// A thing that's being dragged across the cutaway. A finger scrolls there, and doesn't drag.
import ./rules/nesting { Id, Place }
import ./rules/world { player }
import ./studio

// A press has to travel this many pixels to be a drag and not a click.
const slack = 6.0

// A door is drawn in both of its rooms, and `seen_from` says which one it was picked up in.
pub data Grip { thing: Id, seen_from: Id?, x: F64, y: F64, is_dragging: Bool = false }

pub var grip: Grip? = none

// Undo can take a thing away in the middle of a drag.
pub live held: Id? = if @grip is some(grip) and grip.is_dragging and studio.world.has(grip.thing) {
  grip.thing
} else {
  none
}

pub fn press(thing: Id, seen_from: Id?, event: PointerEvent) {
  if event.touch or event.button != 0 { return }
  @grip = Grip { thing, seen_from, x: event.client_x, y: event.client_y }
}

pub fn follow(event: PointerEvent) {
  last = copy (@grip else return)
  distance = (event.client_x - last.x).abs() + (event.client_y - last.y).abs()
  if last.is_dragging or distance > slack {
    @grip = Grip { ..last, x: event.client_x, y: event.client_y, is_dragging: true }
  }
}

// The release bubbles outward, so the innermost place gets the thing and the others find none.
pub fn drop_at(place: Place) {
  dragged = copy @held
  seen_from = copy @grip?.seen_from
  cancel()
  thing = dragged else return
  is_far_end = seen_from is not none and studio.world.far_side(thing) == seen_from
  if is_far_end and studio.world.at(place.holder).kind == :room {
    if place.holder == studio.world.room_of(thing) { return }
    studio.apply_edit(story => story.edit_thing(thing, it => it.leads_to = place.holder))
  } else {
    if studio.world.place_of(thing) == place { return }
    studio.move(thing, place)
  }

  // Moving the player is a way to ask about the selected thing, so that stays as it is.
  if thing != player { studio.select(thing) }
}

pub fn cancel() { @grip = none }
