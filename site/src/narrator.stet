// The words below the picture, and the buttons that move the day along.
import icons { Icon }
import ./rules/narration { narrate }
import ./show

pub view Narrator() {
  live words = narrate(show.play)

  <section class="narrator">
    <p id="caption" role="status">{@words}</p>
    <div class="buttons">
      <button
        aria-label={if show.is_paused { "Play" } else { "Pause" }}
        on.click={show.toggle_pause()}
      >
        <Icon name={if show.is_paused { icons.play } else { icons.pause }}/>
      </button>
      <button class="primary" on.click={show.skip_to_night()}>
        <Icon name={icons.moon}/>"Skip to night"
      </button>
    </div>
  </section>
}
