import icons { Icon }
import ./album { Album }
import ./diary { Diary }
import ./heading { Lettered }
import ./narrator { Narrator }
import ./roster { Roster }
import ./rules/play
import ./rules/scrapbook { story_count }
import ./saving
import ./show
import ./sound/speaker
import ./stage { Stage }

// Time passes only as frames are drawn, so no press can hurry a walk or a morning along.
claim before play.Play.advance(_, _) { Window.next_frame returned _ }

// However slow a frame is, rules/motion.stet can then say how little a block moves in it.
claim before play.Play.advance(_, ms) { ms <= play.longest_frame_ms }

view Page() {
  <main class.night={show.is_night} on.keydown.escape={show.drop_pick()}>
    <header>
      <h1><Lettered text="Same Window, "/><Lettered text="Wrong Neighbor"/></h1>
    </header>
    <div class="theater">
      <Stage/>
      <Narrator/>
    </div>
    <aside tabindex="-1">
      if show.is_night { <Roster/> } else { <Diary/> }
      <Extras/>
    </aside>
    if show.is_reading { <Album/> }
  </main>
}

view Extras() {
  <p class="hint"><Icon name={icons.heart}/>{saving.scrapbook.hint()}</p>
  <div class="extras">
    <button on.click={show.set_reading(true)}>
      <Icon name={icons.book_open}/>"Scrapbook: {saving.scrapbook.count()} of {story_count}"
    </button>
    <button aria-label="Sound" aria-pressed={speaker.is_on} on.click={speaker.toggle()}>
      <Icon name={if speaker.is_on { icons.volume_2 } else { icons.volume_x }}/>
    </button>
  </div>
}
