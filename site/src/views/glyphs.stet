// Picks a picture for a thing from its name, so that the writer never has to.
import icons { Icon }
import unicode
import ../prose/phrases { noun }
import ../rules/thing { Thing }

table Glyph | drawing: icons.Drawing | nouns: Str {
  room      | icons.house            | ""
  person    | icons.person_standing  | "butler maid guard man woman mummy statue"
  door      | icons.door_closed      | ""
  open_door | icons.door_open        | ""
  box       | icons.package          | "box crate parcel tin"
  open_box  | icons.package_open     | ""
  sparkle   | icons.sparkles         | ""
  trinket   | icons.shapes           | ""
  key       | icons.key_round        | "key keys hairpin lockpick"
  lamp      | icons.lamp             | "lamp lantern"
  flame     | icons.flame            | "candle torch fire match matches fireplace"
  chest     | icons.archive          | "chest trunk drawer dresser cabinet cupboard wardrobe"
  safe      | icons.vault            | "safe strongbox"
  case      | icons.box              | "case tank cage"
  bag       | icons.handbag          | "bag purse satchel sack pouch"
  barrel    | icons.barrel           | "barrel cask keg"
  urn       | icons.amphora          | "urn vase sarcophagus coffin pot"
  dome      | icons.concierge_bell   | "jar dome cloche bell"
  desk      | icons.rows_2           | "table desk bar bench counter shelf altar"
  chair     | icons.armchair         | "chair armchair sofa throne stool"
  bed       | icons.bed              | "bed cot bunk"
  rug       | icons.waves            | "rug mat carpet cloth blanket"
  book      | icons.book             | "book diary journal ledger"
  letter    | icons.mail             | "letter envelope"
  scroll    | icons.scroll_text      | "note scroll paper will"
  map       | icons.map              | "map chart"
  ticket    | icons.ticket           | "ticket"
  picture   | icons.image            | "painting portrait picture photograph"
  crown     | icons.crown            | "crown tiara"
  gem       | icons.gem              | "gem jewel ring diamond ruby pearl pearls necklace"
  coins     | icons.coins            | "coin coins gold money"
  bottle    | icons.bottle_wine      | "bottle flask potion"
  cup       | icons.coffee           | "cup mug teapot"
  food      | icons.apple            | "apple fruit"
  sword     | icons.sword            | "sword dagger knife"
  clock     | icons.clock            | "clock watch"
  hat       | icons.hat_glasses      | "hat"
  coat      | icons.shirt            | "coat cloak shirt"
  flower    | icons.flower_2         | "flower flowers rose roses plant"
  skull     | icons.skull            | "skull skeleton bones"
  bug       | icons.bug              | "beetle scarab spider"
  cat       | icons.cat              | "cat"
  dog       | icons.dog              | "dog"
  bird      | icons.bird             | "bird parrot raven"
  rabbit    | icons.rabbit           | "rabbit"
}

fn glyph_of(thing: Thing) -> Glyph {
  match thing.kind {
    :room => :room
    :player => :person
    :door => if thing.is_shut() { :door } else { :open_door }
    :object => glyph_for_name(thing.name) else glyph_for_shape(thing)
  }
}

fn glyph_for_name(name: Str) -> Glyph? {
  word = unicode.lower(noun(name))
  Glyph.all.first_where(glyph => glyph.nouns.words().list().has(word))
}

fn glyph_for_shape(thing: Thing) -> Glyph {
  if thing.is_shut() { return :box }
  if thing.lid == :open { return :open_box }
  if thing.is_glowing { :sparkle } else { :trinket }
}

pub view ThingIcon(thing: Thing) {
  <Icon name={glyph_of(thing).drawing}/>
}
