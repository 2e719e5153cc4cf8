// The story that's open, and all that follows from it.
import ./examples { Example }
import ./rules/nesting { Id }
import ./rules/world { player }

pub var story = Example.curator.story()
pub live world = @story.now()

var chosen: Id? = @story.start.ids.first_where(
  id => @story.start.at(id).is_glowing and @story.start.at(id).kind == :object
)

// A thing can be deleted or undone while it's chosen.
pub live selected = if @chosen is some(id) and @world.has(id) { id } else { player }

pub fn select(id: Id) { @chosen = id }
