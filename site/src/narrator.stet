// The words below the picture, and the buttons that move the day along.
import icons { Icon }
import ./rules/narration { narrate }
import ./rules/yard { Yard }
import ./show

type Button = pause | undo | put_back | move_on

fn obey(button: Button, event: PointerEvent) {
  // The buttons change as the day turns, so this press was meant for one that's gone.
  if show.has_just_turned { return }
  match button {
    :pause => show.toggle_pause()
    :undo => show.undo()
    :put_back => show.put_back()
    // It brings both night and dawn, so the second half of a double click would undo the first.
    :move_on if event.click_count > 1 => {}
    :move_on => if show.is_night { show.ask_for_dawn() } else { show.skip_to_night() }
  }
}

pub view Narrator() {
  live words = narrate(show.play)

  <section class="narrator">
    <p id="caption" role="status">{@words}</p>
    <div class="buttons">
      if show.is_night {
        <button disabled={not show.play.night.can_undo()} on.click={obey(:undo, event)}>
          "Undo"
        </button>
        <button disabled={show.play.planned_yard() == Yard()} on.click={obey(:put_back, event)}>
          "Put them back"
        </button>
      } else {
        <button
          aria-label={if show.is_paused { "Play" } else { "Pause" }}
          on.click={obey(:pause, event)}
        >
          <Icon name={if show.is_paused { icons.play } else { icons.pause }}/>
        </button>
      }
      <button class="primary" on.click={obey(:move_on, event)}>
        <Icon name={if show.is_night { icons.sunrise } else { icons.moon }}/>
        if show.is_night { "Bring the dawn" } else { "Skip to night" }
      </button>
    </div>
  </section>
}
