// The fields that say what a thing is like and where it is.
import icons { Icon }
import ./prose { Prose }
import ../arranging { places_at, usual_place }
import ../prose/description { held_back }
import ../prose/explanations { explain_held_back }
import ../prose/phrases { preposition }
import ../prose/pieces { capitalized }
import ../rules/nesting { Id, Place }
import ../rules/senses { can_see }
import ../rules/thing { Lid, Thing }
import ../rules/world { player }
import ../studio

pub view Editor(id: Id) {
  thing = studio.world.things.get(id) else return

  <div class="editor">
    if studio.world.place_of(id) is some(place) { <Location id={id} place={place}/> }
    if thing.kind == :door { <Destination id={id}/> }
    if thing.kind is :object | :door { <Lock id={id} thing={thing}/> }
    if thing.kind is :object | :room { <Traits id={id} thing={thing}/> }
    if thing.kind != :player { <Note id={id} note={thing.note}/> }
    <PlacePlayer holder={id}/>
  </div>
}

fn mark(id: Id, change: fn(edit Thing)) { studio.apply_edit(story => story.edit_thing(id, change)) }

view Location(id: Id, place: Place) {
  world = studio.world

  if not world.has(id) or not world.has(place.holder) { return }

  holders = world.ids.filter(holder => not places_at(world, id, holder).is_empty())

  <div class="field">
    <span>"Where"</span>
    <div class="pair">
      <select
        aria-label="How it’s held"
        value={place.relation}
        on.change={studio.move(id, Place { holder: place.holder, relation: value })}
      >
        for to in places_at(world, id, place.holder) key to.relation {
          <option value={to.relation.name}>
            if to.holder == player { "with" } else { {preposition(to.relation)} }
          </option>
        }
      </select>
      <ThingSelect
        label="Holder"
        chosen={place.holder}
        choices={holders}
        on.choose={if value is some(holder) { studio.move(id, usual_place(studio.world, holder)) }}
      />
    </div>
  </div>
}

view Destination(id: Id) {
  world = studio.world
  others = world.all_of(:room).filter(room => room != world.room_of(id))

  <div class="field">
    <span>"Leads to"</span>
    <ThingSelect
      label="Leads to"
      nothing="nowhere"
      chosen={world.far_side(id)}
      choices={others}
      on.choose={mark(id, it => it.leads_to = value)}
    />
  </div>
}

table lid_label(lid: Lid) -> Str {
  :lidless => "None"
  :open    => "Open"
  :closed  => "Closed"
  :locked  => "Locked"
}

view Lock(id: Id, thing: Thing) {
  world = studio.world
  keys = world.all_of(:object)
    .filter(key => key != id and (world.at(key).is_portable() or world.key_of(id) == key))

  <div class="field">
    <span>
      if thing.kind == :door { "Door" } else { "Lid" }
    </span>
    <div class="segmented" role="group" aria-label="Lid">
      for lid in Lid.all {
        <button
          type="button"
          class="small"
          aria-pressed={thing.lid == lid}
          on.click={mark(id, it => it.lid = lid)}
        >
          {lid_label(lid)}
        </button>
      }
    </div>
  </div>
  if thing.lid != :lidless {
    <div class="field">
      <span>"Key"</span>
      <ThingSelect
        label="Key"
        nothing="no key"
        chosen={world.key_of(id)}
        choices={keys}
        on.choose={mark(id, it => it.key = value)}
      />
    </div>
  }
}

view Traits(id: Id, thing: Thing) {
  covers_something = studio.world.holds_any(Place { holder: id, relation: :under })

  <div class="traits">
    if thing.kind == :room {
      <Trait is_on={thing.is_glowing} on.toggle={mark(id, it => it.is_glowing = value)}>
        <Icon name={icons.sun}/>"Has its own light"
      </Trait>
    } else {
      <Trait is_on={thing.is_transparent} on.toggle={mark(id, it => it.is_transparent = value)}>
        <Icon name={icons.glasses}/>"Transparent"
      </Trait>
      <Trait is_on={thing.is_glowing} on.toggle={mark(id, it => it.is_glowing = value)}>
        <Icon name={icons.sun}/>"Glowing"
      </Trait>
      <Trait is_on={thing.is_fixed} on.toggle={mark(id, it => it.is_fixed = value)}>
        <Icon name={icons.anchor}/>"Fixed"
      </Trait>
      <Trait
        is_on={thing.takes(:inside)}
        disabled={thing.lid != :lidless}
        on.toggle={mark(id, it => it.takes_in = value)}
      >
        "Takes things in"
      </Trait>
      <Trait is_on={thing.takes_on} on.toggle={mark(id, it => it.takes_on = value)}>
        "Takes things on"
      </Trait>
      <Trait is_on={thing.takes_under} on.toggle={mark(id, it => it.takes_under = value)}>
        "Takes things under"
      </Trait>
      <Trait is_on={thing.is_climbable} on.toggle={mark(id, it => it.is_climbable = value)}>
        <Icon name={icons.footprints}/>"Climbable"
      </Trait>
      <Trait is_on={thing.has_switch} on.toggle={mark(id, it => it.has_switch = value)}>
        <Icon name={icons.power}/>"Has a switch"
      </Trait>
      if covers_something {
        <Trait is_on={thing.is_lifted} on.toggle={mark(id, it => it.is_lifted = value)}>
          <Icon name={icons.arrow_up_from_line}/>"What’s under it shows"
        </Trait>
      }
    }
  </div>
}

view Trait(is_on: Bool, children: view(), on.toggle: Bool, ...button) {
  <button type="button" class="small" aria-pressed={is_on} on.click={on.toggle(not is_on)} ...>
    children()
  </button>
}

view Note(id: Id, note: Str) {
  <textarea
    aria-label="Note"
    rows="2"
    placeholder="Add your own words to the description"
    value={note}
    on.focus={studio.begin_undo_step()}
    on.input={studio.apply_edit(
      story => story.edit_thing(id, it => it.note = copy value),
      burst: "note {id}",
    )}
  ></textarea>
  if studio.world.has(id) and can_see(studio.world, id) {
    for i, said in held_back(studio.world, id) key i {
      <p class="held-back"><Prose phrase={explain_held_back(studio.world, said)}/></p>
    }
  }
}

view PlacePlayer(holder: Id) {
  if not studio.world.has(holder) { return }

  places = places_at(studio.world, player, holder)

  if places.is_empty() { return }

  <div class="place-player" role="group" aria-label="Place the player">
    <span><Icon name={icons.person_standing}/>"Place the player"</span>
    for place in places key place.relation {
      <button
        type="button"
        class="small"
        aria-pressed={studio.world.place_of(player) == place}
        on.click={studio.move(player, place)}
      >
        "{capitalized(preposition(place.relation))} it"
      </button>
    }
  </div>
}

// With `nothing`, it also offers none of them, under that name.
view ThingSelect(label: Str, chosen: Id?, choices: [Id], nothing: Str? = none, on.choose: Id?) {
  <select aria-label={label} value={chosen} on.change={on.choose(value)}>
    if nothing is some(name) { <option value="">{name}</option> }
    for id in choices if studio.world.has(id) {
      <option value={id}>{studio.world.name_of(id)}</option>
    }
  </select>
}
