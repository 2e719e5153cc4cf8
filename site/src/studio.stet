// The story that's open, and all that follows from it.
import storage
import extra/undo
import widgets/toasts
import ./examples { Example }
import ./prose/explanations { explain_deletion, explain_refusal }
import ./prose/pieces { plain }
import ./rules/actions { Action }
import ./rules/exploring { explore }
import ./rules/nesting { Id, Place }
import ./rules/playthrough { replay }
import ./rules/problems { find_problems }
import ./rules/story { Story }
import ./rules/world { Refusal, World, player }

live saved = storage.slot("story", Example.curator.story(), on.outside_change: forget_history())

pub live is_unreadable = @saved.is_unreadable
pub live story = @saved.value
pub live played = replay(@story.start, @story.moves)
pub live world = @played.now

// Routes and problems are slow to work out, so they follow from the story without its words, which
// typing leaves as it was. What's said of them has to take its names from `world`.
pub live plot = @story.without_words()
pub live explored = explore(@plot.now())
pub live problems = find_problems(@explored)

var history = undo.History<Story>.new(max_steps: 200)
pub live can_undo = @history.can_undo()
pub live can_redo = @history.can_redo()

// Changes in a row that name the same *burst* are one step to undo, such as all that's typed in one
// visit to a field, or all the moves from one press of Play.
var last_burst: Text? = none

pub fn begin_undo_step() { @last_burst = none }

var chosen: Id? = none

// A thing can be deleted or undone while it's chosen.
pub live selected = if @chosen is some(id) and @world.has(id) {
  id
} else {
  showpiece(@story.start)
}

// Until the writer chooses something, the page points at a light, since there's most to say of
// that.
fn showpiece(start: World) -> Id {
  objects = start.all_of(:object)
  objects.first_where(id => start.at(id).is_glowing)
    else (objects.last() else start.room_of(player))
}

// How often the writer has picked something, even if it was selected already.
pub var picks = 0

pub fn select(id: Id) {
  @chosen = id
  @picks += 1
}

pub fn play(action: Action, burst: Str? = none) { change(it => _ = it.play(action), burst: burst) }

// A story that was saved under other rules may end with moves that can't be played.
pub fn take_back(count: Size) {
  kept = max(@played.steps.size - count, 0)
  change(it => it.moves.truncate(kept))
}

pub fn start_here() { change(it => it.start_here()) }

pub fn move(id: Id, to: Place) { apply_edit(it => it.move(id, to)) }

pub fn remove(id: Id) {
  said = plain(explain_deletion(@story, id))
  holder = @world.place_of(id)?.holder else player
  if apply_edit(it => it.remove(id)) {
    select(holder)
    toasts.show(said)
  }
}

// Changes how the story starts. If the rules refuse, it says why and returns false.
pub fn apply_edit(make_edit: fn(edit Story) fails Refusal, burst: Str? = none) -> ignorable Bool {
  var draft = copy @story
  make_edit(edit draft) catch refusal {
    toasts.show(explain_refusal(refusal), kind: :warning)
    return false
  }

  lost = @story.moves.size - draft.moves.size
  if lost > 0 {
    toasts.show("Took back {lost.with_noun("move", "moves")} to make that change.")
  }

  change(it => it = copy draft, burst: burst)
  true
}

pub fn open(story: Story) {
  change(it => it = Story { ..story, moves: replay(story.start, story.moves).steps })
  @chosen = none
}

fn change(make_change: fn(edit Story), burst: Str? = none) {
  var changed = copy @story
  make_change(edit changed)
  if changed == @story { return }

  if burst is none or @last_burst != burst { @history.record(copy @story) }
  save(changed, burst)
}

pub fn undo_change() {
  var earlier = copy @story
  if @history.undo(edit earlier) { save(earlier, none) }
}

pub fn redo_change() {
  var later = copy @story
  if @history.redo(edit later) { save(later, none) }
}

fn save(story: Story, burst: Str?) {
  // The showpiece has to stay selected, even if this change would make it something else.
  @chosen = @selected
  @last_burst = burst
  @saved.set(story)
}

// Undo would otherwise erase what another tab has done.
fn forget_history() {
  @history.clear()
  @last_burst = none
}
