// Ways to read a description back, and a world for notes to speak of.
import ./description { describe }
import ./pieces { plain }
import ../rules/helpers as builders { add_door, hall, hall_with_rug }
import ../rules/thing { Thing }
import ../rules/world { World, inside }

// The title, and then each paragraph.
pub fn told(world: World) -> List<Text> {
  description = describe(world)
  [plain(description.title)]
    + description.paragraphs.map(it => it.map(said => plain(said)).join(" "))
}

// The paragraph that tells of the rug, in `hall_with_rug`.
pub fn told_of_rug(note: Str, in_view: [Text], hidden: [Text]) -> Text {
  told(hall_with_rug(note, in_view, hidden))[2]
}

// A hall with a brass key, and a cellar with an iron key and Mrs. Pell.
pub fn house() -> World {
  var world = World("hall")
  cellar = world.add(Thing { name: "cellar", kind: :room }, none)
  _ = world.add(Thing { name: "iron key" }, inside(cellar))
  _ = world.add(Thing { name: "brass key" }, inside(hall))
  _ = world.add(Thing { name: "Mrs. Pell" }, inside(cellar))
  _ = add_door(edit world, "cellar door", hall, cellar)
  world
}
