// The world as a tree, which the writer adds to and rearranges.
import browser
import icons { Icon }
import extra/tree_view
import extra/tree_view/movable
import extra/viewers/trees
import ./awareness { awareness }
import ./glyphs { ThingIcon }
import ./panel_picker
import ../arranging { add_door, add_object, add_room, rearrange }
import ../rules/nesting { Id, Relation }
import ../rules/story { Story }
import ../rules/world { Refusal, World }
import ../studio

const current_entry = ".entry[data-current]"

pub view Outline() {
  // Branches are open unless they've been folded, so that nothing new is ever out of sight.
  var folded = List<Text>()
  live branches = studio.world.ids.filter_map(id => holder_of(studio.world, id))
  live content = tree_of(studio.world)
  live tree = tree_view.tree(
    @content,
    selected: "{studio.selected}",
    open: @branches.filter(id => not @folded.has(id)),
    selects_branches: true,
    on.select: studio.select(id_of(value)),
    on.open: @folded = @branches.filter(id => not value.has(id)),
  )

  live current = @tree.shown.nodes.get(@tree.shown.current).map(it => (it.value.id, it.depth))

  // The tree only goes to a selection that has changed, and a thing may be picked again.
  task follow_picks {
    restart on studio.picks

    await next_draw()
    if trees.find(@tree.shown, "{studio.selected}") is some(position) { @tree.go_to(position) }
  }

  // The tree doesn't scroll sideways by itself, nor at all while another panel hides it.
  task follow_current_row {
    restart on @current, studio.picks, panel_picker.shown

    await next_draw()
    @tree.go_to(@tree.shown.current)
    while document.query_selector(current_entry) is none {
      await Window.wait_for_match(current_entry)
    }

    if document.query_selector(current_entry) is some(entry) {
      entry.scroll_into_view(block: :nearest, inline: :nearest)
    }
  }

  <section class="outline" aria-label="Outline">
    <header>
      <button
        type="button"
        class="small"
        aria-label="Add object"
        on.click={add((story, near) => add_object(edit story, near))}
      >
        <Icon name={icons.plus}/>"Object"
      </button>
      <button
        type="button"
        class="small"
        aria-label="Add room"
        on.click={add((story, near) => add_room(edit story, near))}
      >
        <Icon name={icons.plus}/>"Room"
      </button>
      <button
        type="button"
        class="small"
        aria-label="Add door"
        on.click={add((story, near) => add_door(edit story, near))}
      >
        <Icon name={icons.plus}/>"Door"
      </button>
    </header>
    <movable.Movable tree={@tree} label="Things" into_leaves class="tree" on.move={move(value)}>
      view text(row) { <Entry row={row}/> }
    </movable.Movable>
  </section>
}

view Entry(row: tree_view.Row) {
  id = id_of(row.id)
  world = studio.world
  thing = world.things.get(id) else return
  state = awareness(world, id)

  <span
    class="entry"
    data-kind={thing.kind.name}
    data-entry={thing.name}
    data-current={if row.is_current { "" } else { none }}
  >
    <ThingIcon thing={thing}/>
    <span class="name">
      <span>{world.name_of(id)}</span>
      if world.place_of(id) is some(place) and world.at(place.holder).kind == :object {
        <i>" {side(place.relation)}"</i>
      }
    </span>
    if thing.is_glowing {
      <span class="flag" role="img" aria-label="glowing"><Icon name={icons.sun}/></span>
    }
    if thing.is_unlit() {
      <span class="flag" role="img" aria-label="unlit"><Icon name={icons.lightbulb_off}/></span>
    }
    if thing.lid == :locked {
      <span class="flag" role="img" aria-label="locked"><Icon name={icons.lock}/></span>
    }
    if thing.kind is :object | :door {
      <span
        class="swatch"
        role="img"
        aria-label={state.label}
        data-tip={state.label}
        data-awareness={state.name}
      ></span>
    }
  </span>
}

table side(relation: Relation) -> Str {
  :inside => "inside"
  :on     => "on top"
  :under  => "beneath"
}

fn tree_of(world: World) -> trees.Tree {
  trees.from_records(
    world.ids,
    id => trees.Item { id: "{id}", label: world.name_of(id) },
    id => holder_of(world, id),
  )
}

fn holder_of(world: World, id: Id) -> Text? { world.place_of(id).map(place => "{place.holder}") }

fn id_of(row: Str) -> Id { row.to_int() else panic("a row's id is a thing's") }

fn move(to: movable.Move) {
  id = id_of(to.id)
  studio.apply_edit(
    story => rearrange(
      edit story,
      id,
      to.parent.map(it => id_of(it)),
      to.before.map(it => id_of(it)),
    )
  )
}

fn add(make: fn(edit Story, Id) -> Id fails Refusal) {
  near = studio.selected
  var added = near
  if studio.apply_edit(story => added = make(edit story, near)) {
    studio.select(added)
    offer_name()
  }
}

// Selects the stand-in name, so that typing replaces it.
action offer_name() {
  restart if running

  Window.focus("name")
  await next_draw()
  if document.get_element_by_id("name")?.as<HTMLInputElement>() is some(field) { field.select() }
}
