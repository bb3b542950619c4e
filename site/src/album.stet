// The scrapbook's pages, with a picture of each story that has been seen.
import browser
import widgets/dialog
import widgets/tabs
import ./diary { Stamp }
import ./heading { Lettered }
import ./marker/paint
import ./picture/snapshot { snapshot }
import ./rules/episodes { Episode }
import ./rules/scrapbook { Page, pages }
import ./saving
import ./show

pub view Album() {
  var page = Page.favor(:coffee)

  <dialog.Dialog class="album" aria-label="Scrapbook" on.close={show.set_reading(false)}>
    <header>
      <h2><Lettered text="Scrapbook"/></h2>
      <button on.click={show.set_reading(false)}>"Close"</button>
    </header>
    if saving.has_lost_stories { <p class="loss">"Some saved stories couldn't be read."</p> }
    <tabs.Tabs
      id="stories"
      aria-label="Stories"
      items={pages()}
      selected={@page}
      on.select={@page = value}
    >
      view label(it) {
        "{it.title()} {saving.scrapbook.count_for(it)}/{it.episodes().size}"
      }
    </tabs.Tabs>
    <tabs.Panel id="stories">
      <ul>
        for episode in @page.episodes() key episode.description() {
          <li>
            if saving.scrapbook.has(episode) {
              <Cutting episode={episode}/>
            } else {
              <Gap episode={episode}/>
            }
          </li>
        }
      </ul>
    </tabs.Panel>
  </dialog.Dialog>
}

fn develop(canvas: HTMLCanvasElement, episode: Episode) {
  paint.paint(canvas, snapshot(episode, paint.size_of(canvas)).marks())
}

view Cutting(episode: Episode) {
  <canvas
    role="img"
    aria-label={episode.description()}
    on.mount={ResizeObserver(_ => develop(element, episode)).observe(element)}
  ></canvas>
  <p>"{episode.story().caption} " <Stamp ending={episode.story().ending}/></p>
}

view Gap(episode: Episode) {
  <div class="gap" aria-hidden="true"><Lettered text="? "/></div>
  <p class="clue">{saving.scrapbook.clue(episode)}</p>
}
