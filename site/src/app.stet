import ./heading { Lettered }
import ./diary { Diary }
import ./narrator { Narrator }
import ./roster { Roster }
import ./show
import ./stage { Stage }

view Page() {
  <main class.night={show.is_night} on.keydown.escape={show.drop_pick()}>
    <header>
      <h1><Lettered text="Same Window, "/><Lettered text="Wrong Neighbor"/></h1>
    </header>
    <Stage/>
    <Narrator/>
    <aside>
      if show.is_night { <Roster/> } else { <Diary/> }
    </aside>
  </main>
}
