// What the player is told, and the lists of what they can see, touch and carry.
import icons { Icon }
import ./glyphs { ThingIcon }
import ./prose { Prose }
import ../prose/description { describe }
import ../prose/pieces { capitalized, plain }
import ../rules/nesting { Id }
import ../rules/senses { carriable, touchable, visible }
import ../studio

pub view Narration() {
  <div class="narration">
    <Description/>
    <section class="senses" aria-label="Within sight and reach">
      <SenseList name="sight" title="Can see" ids={visible(studio.world)}>
        <Icon name={icons.eye}/>
      </SenseList>
      <SenseList name="touch" title="Can touch" ids={touchable(studio.world)}>
        <Icon name={icons.hand}/>
      </SenseList>
      <SenseList name="carry" title="Can carry" ids={carriable(studio.world)}>
        <Icon name={icons.backpack}/>
      </SenseList>
    </section>
  </div>
}

view Description() {
  live description = describe(studio.world)

  <article class="description" aria-label="Description">
    <h2>{capitalized(plain(@description.title))}</h2>
    for i, paragraph in @description.paragraphs key i {
      <p>
        for j, sentence in paragraph key j {
          if j > 0 { " " }
          <Prose phrase={sentence}/>
        }
      </p>
    }
  </article>
}

view SenseList(name: Literal, title: Str, ids: [Id], children: view()) {
  <div class="sense" data-sense={name}>
    <h3 class="eyebrow">children() {title}</h3>
    if ids.is_empty() { <p class="muted">"Nothing."</p> }
    <ul>
      for id in ids if studio.world.has(id) {
        <li>
          <button type="button" class="plain" on.click={studio.select(id)}>
            <ThingIcon thing={studio.world.at(id)}/>
            {studio.world.name_of(id)}
          </button>
        </li>
      }
    </ul>
  </div>
}
