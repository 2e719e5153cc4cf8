// How a thing stands to the player's senses, for the views that color it by that.
import ../rules/nesting { Id }
import ../rules/senses { can_see, can_touch }
import ../rules/world { World }

pub table Awareness | label: Str {
  in_reach          | "Seen and touched"
  in_sight          | "Seen, out of reach"
  felt              | "Felt in the dark"
  unknown           | "Hidden"
}

pub fn awareness(world: World, id: Id) -> Awareness {
  combined(can_see(world, id), can_touch(world, id))
}

table combined(is_seen: Bool, is_touched: Bool) -> Awareness {
  true  | true  => :in_reach
  true  | false => :in_sight
  false | true  => :felt
  false | false => :unknown
}
