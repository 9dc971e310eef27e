// The controls that play the month.
import icons { Icon }
import ../playback
import ../rules/clock { last_tick }
import ../words { date }

pub view Transport() {
  <div class="transport">
    <button class="primary play" on.click={playback.play_or_pause()}>
      if playback.is_playing {
        <Icon name={icons.pause}/>"Pause"
      } else if playback.tick == last_tick {
        <Icon name={icons.rotate_ccw}/>"Replay"
      } else {
        <Icon name={icons.play}/>"Play"
      }
    </button>
    <button
      class="icon"
      aria-label="Fast forward"
      data-tip="Fast forward"
      aria-pressed={playback.is_fast}
      on.click={playback.toggle_speed()}
    >
      <Icon name={icons.fast_forward}/>
    </button>
    <input
      type="range"
      aria-label="Time of the month"
      aria-valuetext={date(playback.today)}
      min="0"
      max={last_tick}
      value={playback.tick}
      on.input={playback.go_to(value)}
    />
    <b class="today">{date(playback.today)}</b>
    <button aria-label="Skip to the bill" on.click={playback.finish()}>
      <Icon name={icons.receipt_pound_sterling}/><span class="wide-only">"Skip to the bill"</span>
    </button>
  </div>
}
