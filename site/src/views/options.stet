// The moves that can be played with the selected thing.
import unicode
import widgets/combobox
import ../prose/explanations { command }
import ../prose/phrases { preposition, the }
import ../prose/pieces { plain }
import ../rules/actions { Action, options }
import ../rules/nesting { Id }
import ../rules/world { World }
import ../studio

// Any more than this go in a list that can be searched.
const max_put_buttons = 6

pub view Options(id: Id) {
  offered = options(studio.world, id)
  puts = offered.filter(action => action is :put_away(_, _))
  is_crowded = puts.size > max_put_buttons

  <div class="options" role="group" aria-label="Play a move" tabindex="-1">
    for i, action in offered.filter(it => not (is_crowded and it is :put_away(_, _))) key i {
      <button type="button" class="small" on.click={studio.play(action)}>
        {plain(command(studio.world, action))}
      </button>
    }
    if is_crowded { <PutPicker key={id} puts={puts}/> }
  </div>
}

view PutPicker(puts: [Action]) {
  var typed = ""

  <div class="puts">
    <combobox.Combobox
      aria-label="Find a place to put it"
      placeholder="Find one of {puts.size} places to put it"
      autocapitalize="none"
      popup_label="Places to put it"
      mode={:always_open}
      text={@typed}
      options={puts.filter(put => is_match(studio.world, put, @typed))}
      on.input={@typed = value}
      on.pick={studio.play(value)}
    >
      view row(put) { <span>{plain(command(studio.world, put))}</span> }
    </combobox.Combobox>
  </div>
}

// Each word that's typed has to begin one of the place's, so "on tab" finds "on the table".
fn is_match(world: World, put: Action, typed: Str) -> Bool {
  :put_away(_, to) = put else return false
  place = unicode.lower(" {preposition(to.relation)} {plain(the(world, to.holder))}")
  unicode.lower(typed).words().list().all(word => place.contains(" {word}"))
}
