import ./heading { Lettered }
import ./diary { Diary }
import ./narrator { Narrator }
import ./show
import ./stage { Stage }

view Page() {
  <main class.night={show.is_night}>
    <header>
      <h1><Lettered text="Same Window, "/><Lettered text="Wrong Neighbor"/></h1>
    </header>
    <Stage/>
    <Narrator/>
    <aside>
      <Diary/>
    </aside>
  </main>
}
