// What the desk shows during a replay.
import icons { Icon }
import ../scene/film { turn_time }
import ../state/game
import ../state/replay { Showing }

pub view ReplayControls(shown: Showing) {
  live action = if replay.is_playing {
    "Pause"
  } else if replay.is_over {
    "Play again"
  } else {
    "Play"
  }

  <p role="status" class.solved={replay.is_triumph}>
    {replay.outcome?.words() else shown.film.commentary(game.clues.hotel, replay.time)}
  </p>
  <div class="row">
    <button class="ghost icon" aria-label={@action} autofocus on.click={replay.play_or_pause()}>
      <Icon
        name={
          if replay.is_playing {
            icons.pause
          } else if replay.is_over {
            icons.rotate_ccw
          } else {
            icons.play
          }
        }
      />
    </button>
    <input
      type="range"
      aria-label="Wind the replay"
      min="0"
      max={shown.film.length}
      value={replay.time}
      on.input={replay.wind_to(value)}
      on.keydown.left.prevent={replay.wind_to(replay.time - turn_time)}
      on.keydown.right.prevent={replay.wind_to(replay.time + turn_time)}
    />
    <button
      class="ghost icon"
      aria-label="Skip to the end"
      disabled={replay.is_over}
      on.click={replay.skip()}
    >
      <Icon name={icons.skip_forward}/>
    </button>
    <button class.primary={replay.outcome?.is_solved == false} on.click={replay.close()}>
      "Back to the plan"
    </button>
  </div>
}
