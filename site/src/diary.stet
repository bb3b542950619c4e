// The list of this morning's favors, which is filled in as they land.
import ./heading { Lettered }
import ./rules/cast { Favor }
import ./rules/stories { Ending, story }
import ./show

table stamp(ending: Ending) -> Str {
  :ordinary => "as usual"
  :mishap   => "oops!"
  :better   => "better!"
}

pub view Stamp(ending: Ending) {
  <span class="stamp stamp-{ending.name}">{stamp(ending)}</span>
}

pub view Diary() {
  <h2><Lettered text="This morning"/></h2>
  <ol class="tiles diary">
    for favor in Favor.all { <li><Entry favor={favor}/></li> }
  </ol>
}

view Entry(favor: Favor) {
  live landed = show.play.seen.first_where(delivery => delivery.favor == favor)

  <button class.lit={show.play.current_favor() == favor} on.click={show.wind_to(favor)}>
    <span class="clock">"{favor.clock} "</span>
    <span class="words">
      <b>"{favor.title} "</b>
      if @landed is some(delivery) {
        <small>"to {delivery.receiver().title} "</small>
      } else {
        <small>"from {favor.sender.title}"</small>
      }
    </span>
    if @landed is some(delivery) { <Stamp ending={story(delivery).ending}/> }
  </button>
}
