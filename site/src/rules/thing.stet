// What a writer can say about one room, door or object, apart from where it is.
import json { Json }
import ./nesting { Id, Relation }

pub type Kind = room | door | player | object
pub Kind is Json

// Something that's lidless, such as a bowl or an archway, can never be shut.
pub type Lid = lidless | open | closed | locked
pub Lid is Json

pub data Thing {
  name: Text,
  kind: Kind = :object,
  // The writer's own sentences, which join the description.
  note: Text = "",
  lid: Lid = :lidless,
  key: Id? = none,
  // The room on a door's other side.
  leads_to: Id? = none,
  is_transparent: Bool = false,
  // A room that glows is one that has its own light.
  is_glowing: Bool = false,
  is_fixed: Bool = false,
  // What's under a thing stays covered until it has been lifted or looked under.
  is_lifted: Bool = false,
  // These say what the player can do with an object. The writer can still nest anything anywhere.
  takes_in: Bool = false,
  takes_on: Bool = false,
  takes_under: Bool = false,
  is_climbable: Bool = false,
  // With a switch, `is_glowing` says whether it's on.
  has_switch: Bool = false,
}

pub Thing is Json

pub fn Thing.is_shut(self) -> Bool { @lid is :closed | :locked }

pub fn Thing.is_portable(self) -> Bool { @kind == :object and not @is_fixed }

pub fn Thing.is_switchable(self) -> Bool { @kind == :object and @has_switch }

pub fn Thing.is_unlit(self) -> Bool { @is_switchable() and not @is_glowing }

// Whether it's a kind of thing that the player can put things in, on or under.
pub fn Thing.takes(self, relation: Relation) -> Bool {
  @kind == :object and match relation {
    :inside => @takes_in or @lid != :lidless
    :on => @takes_on
    :under => @takes_under
  }
}

// Whether one kind of thing can be put in, on or under another. What's inside the player is what
// they carry.
pub table can_hold(holder: Kind, relation: Relation, held: Kind) -> Bool {
  _       | _       | :room              => false
  :room   | :inside | _                  => true
  :object | _       | :object or :player => true
  :player | :inside | :object            => true
  _       | _       | _                  => false
}
