// A plain model of what the player can sense and do, written from README.md. It copies a world's
// data and calls none of the rules, so a slip in them isn't repeated here.
import ./actions { Action }
import ./nesting { Id, Place, Relation }
import ./thing { Kind, Lid }
import ./world { World, player }

pub data Item {
  kind: Kind,
  place: Place?,
  lid: Lid,
  key: Id?,
  leads_to: Id?,
  is_transparent: Bool,
  is_glowing: Bool,
  is_fixed: Bool,
  is_lifted: Bool,
  // The ways that it's marked as taking things.
  ways: List<Relation>,
  is_climbable: Bool,
  has_switch: Bool,
}

// An item's position is its id.
pub data Model { items: List<Item> }

const hands = Place { holder: player, relation: :inside }

// The world must not have had anything deleted.
pub fn Model.new(world: World) -> Model {
  var items = List<Item>()
  for id in 0..world.next_id {
    thing = world.things[id]
    marks = [
      (Relation.inside, thing.takes_in),
      (Relation.on, thing.takes_on),
      (Relation.under, thing.takes_under),
    ]
    items.push(Item {
      kind: thing.kind,
      place: world.nesting.spots[id].place,
      lid: thing.lid,
      key: thing.key,
      leads_to: thing.leads_to,
      is_transparent: thing.is_transparent,
      is_glowing: thing.is_glowing,
      is_fixed: thing.is_fixed,
      is_lifted: thing.is_lifted,
      ways: marks.filter(mark => mark.1).map(mark => mark.0),
      is_climbable: thing.is_climbable,
      has_switch: thing.has_switch,
    })
  }

  Model { items }
}

pub fn Model.ids(self) -> List<Id> { List.filled_by(@items.size, id => id) }

pub fn Model.is_in_hand(self, id: Id) -> Bool { @items[id].place == hands }

// Every place that a thing is within, out to its room.
pub fn Model.places_around(self, id: Id) -> List<Place> {
  var places = List<Place>(), inner = id
  while @items[inner].place is some(place) {
    places.push(place)
    inner = place.holder
  }

  places
}

// The places that something leaves or enters on its way from the player to a thing.
pub fn Model.places_between(self, id: Id) -> List<Place> {
  mine = @places_around(player)
  its = @places_around(id)
  mine.filter(place => place.holder != id and not its.has(place))
    + its.filter(place => not mine.has(place))
}

pub fn Model.holds(self, outer: Id, id: Id) -> Bool {
  @items[id].place is some(place) and (place.holder == outer or @holds(outer, place.holder))
}

fn Model.lets_by(self, place: Place, is_light: Bool) -> Bool {
  holder = @items[place.holder]
  if holder.kind == :room { return false }
  if place.relation == :on or (is_light and holder.is_transparent) { return true }
  if place.relation == :under { holder.is_lifted } else { holder.lid is :lidless | :open }
}

fn Model.is_in_line(self, id: Id, is_light: Bool) -> Bool {
  @places_between(id).all(place => @lets_by(place, is_light))
    or (@items[id].leads_to is some(room) and @is_in_line(room, is_light))
}

// All else that the player can touch, which may include their room.
pub fn Model.in_reach(self) -> List<Id> {
  is_lit = @ids().any(id => @items[id].is_glowing and @is_in_line(id, true))
  @ids().filter(
    id => id != player
      and (is_lit or @items[id].kind == :door or @holds(id, player) or @holds(player, id))
      and @is_in_line(id, false)
  )
}

// All that the player can do now.
pub fn Model.actions(self) -> List<Action> { @actions_among(@in_reach()) }

fn Model.actions_among(self, in_reach: [Id]) -> List<Action> {
  var found = in_reach.flat_map(id => @actions_on(id))
  loose = found.filter_map(action => if action is :drop(id) { id } else { none })
  for to in in_reach.flat_map(id => @open_sides(id)) {
    is_carried = @holds(player, to.holder)
    if @items[to.holder].is_climbable and not is_carried { found.push(:climb_in(to)) }
    if to.relation == :under and is_carried { continue }
    for id in loose {
      if id != to.holder and not @holds(id, to.holder) { found.push(:put_away(id, to)) }
    }
  }

  found
}

// The places at a thing that could take something now, but for the one where the player is.
fn Model.open_sides(self, id: Id) -> List<Place> {
  item = @items[id]
  if item.kind != :object or @traps_the_player(id) { return [] }
  has_way_in = if item.lid == :lidless { item.ways.has(:inside) } else { item.lid == :open }
  Relation.all
    .filter(relation => if relation == :inside { has_way_in } else { item.ways.has(relation) })
    .map(relation => Place { holder: id, relation })
    .filter(place => place != @whereabouts())
}

fn Model.traps_the_player(self, id: Id) -> Bool {
  @places_around(player).any(place => place.holder == id and not @lets_by(place, false))
}

// A key works from the hand. So does a loose one that's carried, with no lid or cover in the way.
fn Model.can_turn(self, key: Id) -> Bool {
  item = @items[key]
  @is_in_hand(key) or (@holds(player, key) and not item.is_fixed and @is_in_line(key, false))
}

// What the player can do with something that they can touch, and that needs no other place.
fn Model.actions_on(self, id: Id) -> List<Action> {
  item = @items[id]
  var found = List<Action>()
  if item.lid == :closed { found.push(:open(id)) }
  if item.lid == :open { found.push(:close(id)) }
  if item.key is some(key) and @can_turn(key) {
    if item.lid == :locked { found.push(:unlock(id, key)) }
    if item.lid == :closed { found.push(:lock(id, key)) }
  }

  covers = @items.any(other => other.place == Place { holder: id, relation: :under })
  lid = Place { holder: id, relation: :inside }
  is_shut_in = @places_around(player).has(lid) and not @lets_by(lid, false)
  if covers and not item.is_lifted and not is_shut_in { found.push(:lift(id)) }
  if item.kind == :object and not item.is_fixed and not @holds(id, player) {
    found.push(if item.place == hands { :drop(id) } else { :pick_up(id) })
  }

  if item.kind == :object and item.has_switch and not @traps_the_player(id) {
    found.push(if item.is_glowing { :switch_off(id) } else { :switch_on(id) })
  }

  here = @whereabouts()
  if here.holder == id and @lets_by(here, false) { found.push(:climb_out(id)) }
  if item.lid is :lidless | :open and @room_beyond(id) is not none { found.push(:go_through(id)) }
  found
}

fn Model.whereabouts(self) -> Place { @items[player].place else panic("the player is somewhere") }

fn Model.room_beyond(self, door: Id) -> Id? {
  ends = [(try @items[door].place).holder, try @items[door].leads_to]
  here = @whereabouts().holder
  if ends.has(here) { ends.first_where(room => room != here) } else { none }
}

// The action has to be one that the player can do.
pub fn Model.after(self, action: Action) -> Model {
  var items = copy @items
  match action {
    :open(id) => items[id].lid = :open
    :close(id) | :unlock(id, _) => items[id].lid = :closed
    :lock(id, _) => items[id].lid = :locked
    :lift(id) => items[id].is_lifted = true
    :switch_on(id) | :switch_off(id) => items[id].is_glowing = not items[id].is_glowing
    :drop(id) => items[id].place = @whereabouts()
    :put_away(id, to) => {
      items[id].place = to
      if to.relation == :under { items[to.holder].is_lifted = false }
    }
    :climb_in(place) => {
      items[player].place = place
      if place.relation == :under { items[place.holder].is_lifted = true }
    }
    :climb_out(id) => items[player].place = @items[id].place
    :go_through(id) =>
      items[player].place = @room_beyond(id).map(room => Place { holder: room, relation: :inside })
    :pick_up(id) => {
      items[id].place = hands
      for edit other in items {
        if other.place == Place { holder: id, relation: :under } { other.place = @items[id].place }
      }
    }
  }

  Model { items }
}

// All that can be touched, and all that can be in hand, after some series of actions.
pub data Outcome { touched: Set<Id> = Set(), held: Set<Id> = Set() }

// Tries every action in every state that the player can get to, including the unhelpful ones. A
// few small worlds have millions of states, so it only tries the first so many.
pub fn Model.search_everything(self, max_states: Int) -> Outcome {
  @search(actions => copy actions, max_states: max_states)
}

// Tries every action but putting away and climbing in, which leaves few enough states to try all.
pub fn Model.search_without_stowing(self) -> Outcome {
  @search(actions => actions.filter(it => not (it is :put_away(_, _) | :climb_in(_))))
}

// For worlds with too many states for either. It opens and switches on whatever it can at once,
// and of the rest only tries taking things, climbing out and going about, in every order.
pub fn Model.search_forward(self) -> Outcome {
  @search(
    actions => match actions.first_where(
      it => it is :open(_) | :unlock(_, _) | :lift(_) | :switch_on(_)
    ) {
      some(opening) => [opening]
      none => actions.filter(it => it is :pick_up(_) | :climb_out(_) | :go_through(_))
    }
  )
}

fn Model.search(
  self,
  worth_trying: fn([Action]) -> List<Action>,
  max_states: Int? = none,
) -> Outcome {
  var outcome = Outcome {}, seen = Set.of([self]), waiting: List<Model> = [self]
  while waiting.pop() is some(model) {
    in_reach = model.in_reach()
    for id in in_reach {
      outcome.touched.add(id)
      if model.is_in_hand(id) { outcome.held.add(id) }
    }

    for action in worth_trying(model.actions_among(in_reach)) {
      next = model.after(action)
      if seen.has(next) or seen.size == max_states { continue }
      seen.add(next)
      waiting.push(next)
    }
  }

  outcome
}

pub fn Model.reached(self) -> Set<Id> { @search_forward().touched }

// All that can be reached once the locks that some keys fit have been picked.
pub fn Model.reached_by_picking(self, is_picked: fn(Id?) -> Bool) -> Set<Id> {
  var picked = copy self
  for edit item in picked.items {
    if item.lid == :locked and is_picked(item.key) { item.lid = :closed }
  }

  picked.reached()
}

// The same world, with a player who is never in the dark.
pub fn Model.with_a_halo(self) -> Model {
  var lit = copy self
  lit.items[player].is_glowing = true
  lit
}
