// The scrapbook that's kept in the browser, and shared by every tab.
import storage
import ./rules/damage { Condition, examine }
import ./rules/episodes { Episode }
import ./rules/scrapbook { Scrapbook }

const scrapbook_key = "scrapbook"

// The slot reads all of a text or none of it, and sets aside what it can't read before it saves. So
// the good stories of a damaged text are held beside it, and join it at the next save.
live saved = storage.slot(scrapbook_key, Scrapbook {})
var condition = examine_saved_text()

// This stays true for the rest of the visit, even once the text has been saved over.
pub var has_lost_stories = @condition.has_lost_stories()

// The slot's own handler doesn't hear of a text that it can't read.
live other_tabs = storage.watch(scrapbook_key, on.outside_change: check_for_damage())

pub live scrapbook = {
  var book = @saved.value
  if @condition is :damaged(salvaged) { book.keep_all(salvaged) }
  book
}

pub fn keep(episode: Episode) {
  // The text may have changed without this tab hearing of it.
  check_for_damage()
  found = @condition
  @saved.change(book => {
    if found is :damaged(salvaged) { book.keep_all(salvaged) }
    book.keep(episode)
  })
}

fn check_for_damage() {
  @condition = examine_saved_text()
  if @condition.has_lost_stories() { @has_lost_stories = true }
}

fn examine_saved_text() -> Condition { examine(Storage.get(:local, scrapbook_key)) }
