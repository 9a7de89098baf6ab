// The buttons that drive the replay.
import icons { Icon }
import ./clock
import ./help_view { open_help }
import ./replay { Speed }

const skip_minutes = 10

pub view Controls() {
  <div class="controls">
    <button class="primary play" on.click={replay.toggle()}>
      if replay.is_playing {
        <Icon name={icons.pause}/>"Pause"
      } else if replay.is_over {
        <Icon name={icons.rotate_ccw}/>"Replay"
      } else {
        <Icon name={icons.play}/>"Play"
      }
    </button>
    <button
      aria-label="Back {skip_minutes} minutes"
      disabled={replay.now == clock.midnight}
      on.click={replay.step(-skip_minutes)}
    >
      "−{skip_minutes}"
    </button>
    <button
      aria-label="On {skip_minutes} minutes"
      disabled={replay.is_over}
      on.click={replay.step(skip_minutes)}
    >
      "+{skip_minutes}"
    </button>
    <select aria-label="Speed" value={replay.speed} on.change={replay.set_speed(value)}>
      for speed in Speed.all {
        <option value={speed.name}>"{speed.minutes_a_second} min/s"</option>
      }
    </select>
    <button class="icon" aria-label="Help" on.click={open_help()}>"?"</button>
  </div>
}
