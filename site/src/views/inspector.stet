// Everything about the selected thing.
import icons { Icon }
import ./editor { Editor }
import ./glyphs { ThingIcon }
import ./reach { Reach }
import ../rules/nesting { Id }
import ../rules/world { player }
import ../studio

pub view Inspector() {
  id = studio.selected

  <aside id="inspector" aria-label="Selected thing" tabindex="-1">
    <Heading key={id} id={id}/>
    <Editor key={id} id={id}/>
    if id == player {
      <p class="muted">
        "Place the player anywhere: in a room, on a table, under a bed or shut in a trunk."
      </p>
    } else {
      <Reach id={id}/>
    }
  </aside>
}

view Heading(id: Id) {
  thing = studio.world.things.get(id) else return

  <header>
    <ThingIcon thing={thing}/>
    if id == player {
      <h2>"The player"</h2>
    } else {
      <input
        id="name"
        aria-label="Name"
        aria-describedby="name-hint"
        placeholder="Give it a name"
        autocapitalize="none"
        autocomplete="off"
        value={thing.name}
        on.focus={studio.begin_undo_step()}
        on.input={studio.apply_edit(
          story => story.edit_thing(id, it => it.name = copy value),
          burst: "name {id}",
        )}
      />
      <button
        type="button"
        class="ghost icon"
        aria-label="Delete"
        data-tip="Delete"
        on.click={studio.remove(id)}
      >
        <Icon name={icons.trash_2}/>
      </button>
    }
  </header>
  if id != player {
    <p id="name-hint" class="hint">
      "Begin with “a”, “an”, “some”, “the” or “your” to set its article, as in “some water”."
    </p>
  }
}
