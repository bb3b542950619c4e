// The scrapbook's pages, with a picture of each story that has been seen.
import browser
import widgets/dialog
import widgets/tabs
import ./diary { Stamp }
import ./heading { Lettered }
import ./marker/paint
import ./picture/snapshot { snapshot }
import ./rules/cast { Delivery, Favor }
import ./rules/stories { story }
import ./show

pub view Album() {
  var favor = Favor.coffee

  <dialog.Dialog class="album" aria-label="Scrapbook" on.close={show.set_reading(false)}>
    <header>
      <h2><Lettered text="Scrapbook"/></h2>
      <button on.click={show.set_reading(false)}>"Close"</button>
    </header>
    <tabs.Tabs
      id="favors"
      aria-label="Favors"
      items={Favor.all}
      selected={@favor}
      on.select={@favor = value}
    >
      view label(it) {
        "{it.title} {show.scrapbook.count_for(it)}/{it.possible_deliveries().size}"
      }
    </tabs.Tabs>
    <tabs.Panel id="favors">
      <ul>
        for delivery in @favor.possible_deliveries() key (delivery.favor, delivery.block) {
          <li>
            if show.scrapbook.kept.has(delivery) {
              <Cutting delivery={delivery}/>
            } else {
              <Gap delivery={delivery}/>
            }
          </li>
        }
      </ul>
    </tabs.Panel>
  </dialog.Dialog>
}

fn develop(canvas: HTMLCanvasElement, delivery: Delivery) {
  paint.paint(canvas, snapshot(delivery, paint.size_of(canvas)).marks())
}

view Cutting(delivery: Delivery) {
  <canvas
    role="img"
    aria-label="The {delivery.favor.name} reaches {delivery.receiver().title}"
    on.mount={ResizeObserver(_ => develop(element, delivery)).observe(element)}
  ></canvas>
  <p>"{story(delivery).caption} " <Stamp ending={story(delivery).ending}/></p>
}

view Gap(delivery: Delivery) {
  live sender = delivery.favor.sender

  <div class="gap" aria-hidden="true"><Lettered text="? "/></div>
  <p class="clue">
    "Try {delivery.block.title} at the end of the {delivery.favor.name} arrow from {@sender.home.title}."
  </p>
}
