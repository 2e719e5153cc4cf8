// A series of actions that the player really can take. Every route that the page offers is one of
// these, and so are the moves that the writer has played.
import ./actions { Action, carrier, is_in_hand_after, is_locked_after, is_possible, perform }
import ./nesting { Id }
import ./world { World }

pub type Playthrough {
  pub readonly start: World,
  pub readonly steps: List<Action>,
  pub readonly now: World,
}
  claim respects_locks(@start, @steps)
  // The world agrees with what the steps say.
  claim identical(@now, world_after(@start, @steps))
  claim every id: Id { @now.is_in_hand(id) == is_holding(@start, @steps, id) }
  claim every id: Id { @now.is_locked(id) == is_still_locked(@start, @steps, id) }
  claim every id: Id { @now.key_of(id) == @start.key_of(id) }

// A lock is only turned by its own key, which the player by then holds, or carries with something
// that they hold. Nothing is opened or gone through while it's locked.
pub spec fn respects_locks(start: World, steps: [Action]) -> Bool {
  last = steps.last() else return true
  before = steps[..steps.size - 1]
  respects_locks(start, before) and match last {
    :unlock(id, key) | :lock(id, key) => start.key_of(id) == key
      and carrier(world_after(start, before), key) is some(held)
      and is_holding(start, before, held)
    :open(id) | :go_through(id) => not is_still_locked(start, before, id)
    else => true
  }
}

pub spec fn world_after(start: World, steps: [Action]) -> World {
  last = steps.last() else return start
  after(world_after(start, steps[..steps.size - 1]), last)
}

pub fn after(world: World, action: Action) -> World {
  var next = copy world
  if is_possible(next, action) { perform(edit next, action) }
  next
}

// The player began with it or has picked it up, and hasn't dropped it or put it away since.
pub spec fn is_holding(start: World, steps: [Action], id: Id) -> Bool {
  last = steps.last() else return start.is_in_hand(id)
  is_in_hand_after(last, id, is_holding(start, steps[..steps.size - 1], id))
}

pub spec fn is_still_locked(start: World, steps: [Action], id: Id) -> Bool {
  last = steps.last() else return start.is_locked(id)
  is_locked_after(last, id, is_still_locked(start, steps[..steps.size - 1], id))
}

pub fn Playthrough.new(start: World) -> Playthrough {
  claim identical(result.start, start) and result.steps.is_empty()

  Playthrough { start, steps: [], now: start }
}

// Returns false, and changes nothing, if the player can't do this now.
pub fn Playthrough.attempt(edit self, action: Action) -> Bool {
  claim result == is_possible(old @now, action) and identical(@start, old @start)
  claim if result { @steps == old @steps + [action] } else { identical(self, old self) }

  if not is_possible(@now, action) { return false }
  perform(edit @now, action)
  @steps.push(action)
  true
}

// Takes the steps in order, and stops at the first that can't be taken.
pub fn replay(start: World, steps: [Action]) -> Playthrough {
  var played = Playthrough(start)
  for step in steps {
    if not played.attempt(step) { break }
  }

  played
}

// The same rule as a reader of the steps would check it. What was obtained is the key itself, or
// something that has the key in, on or under it as the lock is turned.
pub proof fn keys_are_obtained_first(played: Playthrough, position: Size, lock: Id, key: Id) {
  require position < played.steps.size and played.steps[position] == :unlock(lock, key)

  spec before = played.steps[..position]
  spec by_then = world_after(played.start, before)
  claim carrier(by_then, key) is some(held)
    and (held == key or by_then.nesting.encloses(held, key))
    and (played.start.is_in_hand(held) or before.has(:pick_up(held)))

  every_part_respects_locks(played.start, played.steps, position + 1)
  if carrier(by_then, key) is some(held) { what_is_held_was_obtained(played.start, before, held) }
}

proof fn every_part_respects_locks(start: World, steps: [Action], size: Size) {
  require respects_locks(start, steps) and size <= steps.size
  claim respects_locks(start, steps[..size])

  if size < steps.size {
    every_part_respects_locks(start, steps[..steps.size - 1], size)
  }
}

proof fn what_is_held_was_obtained(start: World, steps: [Action], id: Id) {
  claim if is_holding(start, steps, id) { start.is_in_hand(id) or steps.has(:pick_up(id)) }

  if steps.size > 0 {
    what_is_held_was_obtained(start, steps[..steps.size - 1], id)
  }
}
