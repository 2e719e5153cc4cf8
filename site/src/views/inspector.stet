// Everything about the selected thing.
import ./glyphs { ThingIcon }
import ./reach { Reach }
import ../prose/phrases { capitalized }
import ../rules/world { player }
import ../studio

pub view Inspector() {
  id = studio.selected

  <aside id="inspector" aria-label="Selected thing">
    <h2><ThingIcon thing={studio.world.at(id)}/>{capitalized(studio.world.name_of(id))}</h2>
    if id != player { <Reach id={id}/> }
  </aside>
}
