// The words below the picture, and the buttons that move the day along.
import icons { Icon }
import ./rules/narration { narrate }
import ./rules/yard { Yard }
import ./show

// One button brings both night and dawn, so the second half of a double click would undo the first.
fn move_on(event: PointerEvent) {
  if event.click_count > 1 { return }
  if show.is_night { show.ask_for_dawn() } else { show.skip_to_night() }
}

pub view Narrator() {
  live words = narrate(show.play)

  <section class="narrator">
    <p id="caption" role="status">{@words}</p>
    <div class="buttons">
      if show.is_night {
        <button disabled={show.play.planned_yard() == Yard()} on.click={show.put_back()}>
          "Put them back"
        </button>
      } else {
        <button
          aria-label={if show.is_paused { "Play" } else { "Pause" }}
          on.click={show.toggle_pause()}
        >
          <Icon name={if show.is_paused { icons.play } else { icons.pause }}/>
        </button>
      }
      <button class="primary" on.click={move_on(event)}>
        <Icon name={if show.is_night { icons.sunrise } else { icons.moon }}/>
        if show.is_night { "Bring the dawn" } else { "Skip to night" }
      </button>
    </div>
  </section>
}
