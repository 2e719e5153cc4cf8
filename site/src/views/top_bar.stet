// The story's title, Undo and Redo, and the menu of stories.
import browser
import icons { Icon }
import json
import uploads
import widgets/dialog
import widgets/menus
import widgets/toasts
import ../examples { Example }
import ../rules/story { Story }
import ../studio

pub view TopBar() {
  <header class="top">
    <h1><Icon name={icons.lamp}/>"Within Sight and Reach"</h1>
    <input
      aria-label="Story title"
      placeholder="Untitled"
      value={studio.story.title}
      on.focus={studio.begin_undo_step()}
      on.input={studio.apply_edit(it => it.title = copy value, burst: "title")}
    />
    <div class="tools">
      <button
        type="button"
        class="ghost icon"
        aria-label="Undo"
        data-tip="Undo"
        disabled={not studio.can_undo}
        on.click={studio.undo_change()}
      >
        <Icon name={icons.undo_2}/>
      </button>
      <button
        type="button"
        class="ghost icon"
        aria-label="Redo"
        data-tip="Redo"
        disabled={not studio.can_redo}
        on.click={studio.redo_change()}
      >
        <Icon name={icons.redo_2}/>
      </button>
      <uploads.FileButton
        class="ghost icon"
        aria-label="Open a file"
        data-tip="Open a file"
        accept=".json"
        multiple={false}
        on.files={for file in value { open_file(file) }}
      >
        <Icon name={icons.folder_open}/>
      </uploads.FileButton>
      <button
        type="button"
        class="ghost icon"
        aria-label="Download"
        data-tip="Download"
        on.click={download(studio.story)}
      >
        <Icon name={icons.download}/>
      </button>
      <menus.Menu aria-label="Stories">
        view label() {
          <Icon name={icons.book_open}/> <span class="menu-name">"Stories"</span>
        }
        for example in Example.all {
          <menus.MenuItem on.click={open_story(example.story())}>{example.title}</menus.MenuItem>
        }
      </menus.Menu>
    </div>
  </header>
}

fn download(story: Story) {
  name = if story.title.is_blank() { "story" } else { story.title.trim() }
  Files.download(File([json.encode(story)], "{name}.json"))
}

action open_file(file: File) {
  queue if running

  text = await Files.read_text(file) else ""
  if json.try_decode<Story>(text) is some(story) {
    open_story(story)
  } else {
    toasts.show("That file isn’t a story from this page, or it has been damaged.", kind: :error)
  }
}

action open_story(story: Story) {
  skip if running

  if is_own_work(studio.story) {
    detail = "This browser keeps one story at a time. To keep yours, download it first."
    if not await dialog.confirm(
      "Replace your story?",
      detail: detail,
      accept: "Replace",
      is_destructive: true,
    ) {
      return
    }
  }

  studio.open(story)
}

fn is_own_work(story: Story) -> Bool {
  unplayed = Story { ..story, moves: [] }
  not Example.all.any(example => example.story() == unplayed)
}
