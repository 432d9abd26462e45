import icons { Icon }
import ../rules/calendar { Day, full_date, short_date, weekday_date }

const replay_step = 450ms

// `position` is the place in `mornings` of the one that's shown.
pub view Timeline(mornings: List<Day>, edit position: Int) {
  var is_playing = false
  live last = mornings.size - 1
  live shown = mornings[@position]

  fn go_to(target: Int) {
    @is_playing = false
    @position = target.clamp(0, @last)
  }

  fn play_or_pause() {
    if not @is_playing and @position == @last { @position = 0 }
    @is_playing = not @is_playing
  }

  task replay {
    run while @is_playing

    while @position < @last {
      await sleep(replay_step)
      @position += 1
    }

    @is_playing = false
  }

  <div class="timeline">
    <button class="play" disabled={@last == 0} on.click={play_or_pause()}>
      if @is_playing {
        <Icon name={icons.pause}/>"Pause"
      } else {
        <Icon name={icons.play}/>"Replay"
      }
    </button>
    <div class="slider">
      <input
        type="range"
        aria-label="Morning"
        aria-valuetext={full_date(@shown)}
        min="0"
        max={@last}
        value={@position}
        on.input={go_to(value)}
      />
      <small>{short_date(mornings[0], @shown)}</small>
      <span>"Morning of " <strong>{weekday_date(@shown, @shown)}</strong></span>
      <small>{short_date(mornings[@last], @shown)}</small>
    </div>
    <div class="steps">
      <button
        class="icon ghost"
        aria-label="Previous morning"
        disabled={@position == 0}
        on.click={go_to(@position - 1)}
      >
        <Icon name={icons.chevron_left}/>
      </button>
      <button
        class="icon ghost"
        aria-label="Next morning"
        disabled={@position == @last}
        on.click={go_to(@position + 1)}
      >
        <Icon name={icons.chevron_right}/>
      </button>
      <button class="ghost" disabled={@position == @last} on.click={go_to(@last)}>"Latest"</button>
    </div>
  </div>
}
