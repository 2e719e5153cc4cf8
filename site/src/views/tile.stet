// One thing in the cutaway, colored by how the player senses it.
import icons { Icon }
import ./awareness { awareness }
import ./glyphs { ThingIcon }
import ../arranging { places_at }
import ../dragging
import ../prose/phrases { preposition }
import ../rules/actions { other_side }
import ../rules/nesting { Id, Place }
import ../rules/world { player }
import ../studio

// A label lies flat along the foot of a container. A door is drawn in both of its rooms, and
// `seen_from` says which one this is.
pub view Tile(id: Id, is_label: Bool = false, seen_from: Id? = none) {
  world = studio.world
  thing = world.things.get(id) else return
  state = awareness(world, id)

  <div
    id={if seen_from == world.room_of(id) { "thing-{id}" } else { none }}
    class="slot"
    class.held={dragging.held == id}
    on.pointerup={dragging.cancel()}
  >
    <button
      type="button"
      class="plain tile"
      class.label={is_label}
      class.glowing={thing.is_glowing}
      data-kind={thing.kind.name}
      data-name={thing.name}
      data-awareness={state.name}
      aria-description={state.label}
      aria-pressed={studio.selected == id}
      on.click={studio.select(id)}
      on.pointerdown={dragging.press(id, seen_from, event)}
    >
      <ThingIcon thing={thing}/>
      <span>{world.name_of(id)}</span>
      if seen_from is some(room) and other_side(world, id, room) is some(beyond) {
        <small>"to {world.name_of(beyond)}"</small>
      }
      if thing.is_unlit() {
        <span class="unlit" role="img" aria-label="unlit"><Icon name={icons.lightbulb_off}/></span>
      }
      if thing.lid == :locked {
        <span class="padlock" role="img" aria-label="locked"><Icon name={icons.lock}/></span>
      }
    </button>
    if dragging.held is some(held) { <Targets places={places_at(world, held, id)}/> }
  </div>
}

// These cover a tile while something is dragged over it.
view Targets(places: [Place]) {
  if places.is_empty() { return }

  <div class="targets">
    for place in places key place.relation {
      <div data-target={place.relation.name} on.pointerup={dragging.drop_at(place)}>
        if place.holder == player { "give" } else { {preposition(place.relation)} }
      </div>
    }
  </div>
}
