// The list of this morning's favors and knock-ons, which is filled in as they land.
import ./heading { Lettered }
import ./rules/episodes { Episode }
import ./rules/stories { Ending }
import ./rules/timetable
import ./show

table stamp(ending: Ending) -> Str {
  :ordinary => "as usual"
  :mishap   => "oops!"
  :better   => "better!"
}

pub view Stamp(ending: Ending) {
  <span class="stamp stamp-{ending.name}">{stamp(ending)}</span>
}

pub view Diary() {
  <h2><Lettered text="This morning"/></h2>
  <ol class="tiles diary">
    for episode in show.play.listed() key episode.title() {
      <li><Entry episode={episode}/></li>
    }
  </ol>
}

view Entry(episode: Episode) {
  live has_landed = show.play.seen.has(episode)

  <button class.lit={show.play.current_episode() == episode} on.click={show.wind_to(episode)}>
    <span class="clock">"{timetable.turn(show.play.yard, episode).clock()} "</span>
    <span class="words">
      <b>"{episode.title()} "</b>
      if @has_landed {
        <small>"to {episode.receiver().title} "</small>
      } else {
        <small>"from {episode.origin()}"</small>
      }
    </span>
    if @has_landed { <Stamp ending={episode.story().ending}/> }
  </button>
}
