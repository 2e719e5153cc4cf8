// One thing in the cutaway, colored by how the player senses it.
import icons { Icon }
import ./awareness { awareness }
import ./glyphs { ThingIcon }
import ../rules/actions { other_side }
import ../rules/nesting { Id }
import ../studio

// A label lies flat along the foot of a container. A door is drawn in both of its rooms, and
// `seen_from` says which one this is.
pub view Tile(id: Id, is_label: Bool = false, seen_from: Id? = none) {
  world = studio.world
  thing = world.things.get(id) else return
  state = awareness(world, id)

  <div class="slot">
    <button
      type="button"
      class="plain tile"
      class.label={is_label}
      class.glowing={thing.is_glowing}
      data-kind={thing.kind.name}
      data-name={thing.name}
      data-awareness={state.name}
      aria-description={state.label}
      aria-pressed={studio.selected == id}
      on.click={studio.select(id)}
    >
      <ThingIcon thing={thing}/>
      <span>{world.name_of(id)}</span>
      if seen_from is some(room) and other_side(world, id, room) is some(beyond) {
        <small>"to {world.name_of(beyond)}"</small>
      }
      if thing.lid == :locked {
        <span class="padlock" role="img" aria-label="locked"><Icon name={icons.lock}/></span>
      }
    </button>
  </div>
}
