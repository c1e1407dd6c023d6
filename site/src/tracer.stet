// The end of the story, where the reader picks a feather and follows its night.
import icons { Icon }
import ./diary
import ./lineup { Lineup }
import ./night { Night }
import ./trace { Trace }
import ./words { times }

const milliseconds_per_flight = 650.0

pub view Tracer(night: Night) {
  var feather = night.star
  var played = F64(night.morning.trails[night.star].size - 1)
  var is_playing = false

  live trail = night.morning.trails[@feather]
  live entries = diary.entries(night, @trail)
  live flights = F64(@trail.size - 1)
  live counted = @played.floor().to_int_clamped() + 1

  fn pick(chosen: Int) {
    @feather = chosen
    @is_playing = @flights > 0.0 and not Window.matches_media("(prefers-reduced-motion: reduce)")
    @played = if @is_playing { 0.0 } else { @flights }
  }

  fn pick_another() {
    feathers = night.morning.trails.size
    pick((@feather + 1 + Random.below(feathers - 1)) % feathers)
  }

  fn play_or_pause() {
    if @played == @flights { @played = 0.0 }
    @is_playing = not @is_playing
  }

  fn wind_to(count: Int) {
    @is_playing = false
    @played = F64(count - 1)
  }

  task play {
    run while @is_playing

    var last_frame = await Window.next_frame()
    while @played < @flights {
      now = await Window.next_frame()

      // A hidden tab gets no frames, so a long gap counts as a short one.
      @played = min(@played + min(now - last_frame, 50.0) / milliseconds_per_flight, @flights)
      last_frame = now
    }

    @is_playing = false
  }

  <section id="witnesses" class="tracer">
    <header>
      <p class="kicker">"The witnesses"</p>
      <h2 class="section-title">"Question any feather"</h2>
      <div class="row">
        <button on.click={pick(night.star)}>
          "The one counted {times(night.morning.trails[night.star].size)}"
        </button>
        <button on.click={pick_another()}>"Surprise me"</button>
      </div>
    </header>
    <div class="evidence">
      <Trace night={night} trail={@trail} entries={@entries} played={@played}/>
      <div class="player">
        <button class="primary" disabled={@flights == 0.0} on.click={play_or_pause()}>
          if @is_playing {
            <Icon name={icons.pause}/>"Pause"
          } else {
            <Icon name={icons.play}/>"Play"
          }
        </button>
        <input
          type="range"
          aria-label="Times counted so far"
          min="1"
          max={@trail.size}
          disabled={@flights == 0.0}
          value={@counted}
          on.input={wind_to(value)}
        />
      </div>
      <Lineup books={night.morning} chosen={@feather} on.pick={pick(value)}/>
    </div>
    <div class="statement">
      <div role="status">
        <h3>"Feather {@feather + 1} was counted {times(@trail.size)}"</h3>
        <p>{diary.summary(night, @trail)}</p>
      </div>
      <ol class="diary" key={@feather} tabindex="0" aria-label="Its night">
        for at, entry in @entries key at {
          <li class.ahead={at >= @counted}>
            <time class="neon-{@trail[at].shop}">{entry.time}</time>
            <span>{entry.text}</span>
          </li>
        }
      </ol>
    </div>
  </section>
}
