// The world drawn like a doll's house, with its walls and lids cut away so that the light shows.
import icons { Icon }
import ./awareness { Awareness }
import ./glyphs { ThingIcon }
import ./tile { Tile }
import ../dragging
import ../prose/pieces { capitalized }
import ../rules/nesting { Id, Place, Relation }
import ../rules/senses { is_lit_at }
import ../rules/world { inside, player }
import ../studio

// Deeper piles than this couldn't be read, and far deeper ones overflow the browser's stack.
const max_drawn_depth = 20

pub view Cutaway() {
  task follow_selection {
    restart on studio.picks
    if studio.picks > 0 { Window.scroll_into_view("thing-{studio.selected}") }
  }

  task follow_player {
    restart on studio.world.place_of(player)
    Window.scroll_into_view("thing-{player}")
  }

  <section
    class="cutaway"
    class.dragging={dragging.held is not none}
    aria-label="Cutaway of the world"
  >
    <div class="rooms">
      for room in studio.world.all_of(:room) { <Room id={room}/> }
    </div>
    <ul class="legend" aria-label="Legend">
      for state in Awareness.all { <li data-awareness={state.name}>{state.label}</li> }
    </ul>
    <Ghost/>
  </section>
}

view Ghost() {
  if dragging.held is some(id) and dragging.grip is some(grip) {
    <div class="ghost-tile" style.left="{grip.x}px" style.top="{grip.y}px">
      <ThingIcon thing={studio.world.at(id)}/>
      {studio.world.name_of(id)}
    </div>
  }
}

view Room(id: Id) {
  room = studio.world.things.get(id) else return
  world = studio.world
  is_lit = is_lit_at(world, inside(id))
  own_doors = world.all_of(:door).filter(door => world.room_of(door) == id)
  other_doors =
    world.all_of(:door).filter(door => world.far_side(door) == id and not own_doors.has(door))

  <div
    class="room"
    class.lit={is_lit}
    id="thing-{id}"
    data-room={room.name}
    on.pointerup={dragging.drop_at(inside(id))}
  >
    <button
      type="button"
      class="plain room-name"
      aria-pressed={studio.selected == id}
      on.click={studio.select(id)}
    >
      {capitalized(world.name_of(id))}
      <small>
        <Icon name={if is_lit { icons.sun } else { icons.moon }}/>
        if is_lit { "lit" } else { "dark" }
      </small>
    </button>
    <div class="floor">
      for door in other_doors { <Tile id={door} seen_from={id}/> }
      <div class="furniture"><Contents place={inside(id)}/></div>
      for door in own_doors { <Tile id={door} seen_from={id}/> }
    </div>
  </div>
}

view Contents(place: Place) {
  if studio.world.nesting.depth_of(place.holder) >= max_drawn_depth {
    if studio.world.holds_any(place) { <small>"More in the outline"</small> }
    return
  }

  for id in studio.world.contents(place) if studio.world.at(id).kind != :door { <Stack id={id}/> }
}

// A thing, with what's on it above, what's in it within, and what's under it below.
view Stack(id: Id) {
  thing = studio.world.things.get(id) else return
  is_vessel = thing.lid != :lidless or studio.world.holds_any(inside(id))

  <div class="pile" class.glass={thing.is_transparent} id="thing-{id}" data-pile={thing.name}>
    <Side holder={id} relation={:on}/>
    if is_vessel {
      <div class="vessel" class.pockets={id == player} data-lid={thing.lid.name}>
        <Side holder={id} relation={:inside} shows_if_empty={true}/>
        <Tile id={id} is_label={true}/>
      </div>
    } else {
      <Tile id={id}/>
    }
    <Side holder={id} relation={:under}/>
  </div>
}

view Side(holder: Id, relation: Relation, shows_if_empty: Bool = false) {
  place = Place { holder, relation }

  if shows_if_empty or studio.world.holds_any(place) {
    <div
      class="side"
      data-side={relation.name}
      class.lit={is_lit_at(studio.world, place)}
      on.pointerup={dragging.drop_at(place)}
    >
      <Contents place={place}/>
    </div>
  }
}
