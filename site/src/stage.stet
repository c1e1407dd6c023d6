// The picture that stays on the screen while the story scrolls past it.
import page
import ./arcs { Streaks }
import ./gauge { Gauge }
import ./holle { MotherHolle }
import ./layout { picture_height, picture_width, view_box }
import ./ledger_street { LedgerStreet }
import ./night { Night }
import ./record { Shop, Throw, all_shops }
import ./script { Cue, scene_after }
import ./sentence { Convict, Pitch, coating }
import ./snow { Feathers, Piles }
import ./tally { Tally }
import ./weather_map { WeatherMap }

pub view Stage(night: Night, cue: Cue) {
  var ceiling = 0.0

  live rounds = cue.rounds_played(night)

  // These two are whole numbers, so the books are only replayed when something lands.
  live whole_rounds = @rounds.floor().to_int_clamped()
  live landed = cue.feathers_landed(night)
  live scene = scene_after(night.record, @landed, @whole_rounds)
  live flown = @rounds - F64(@whole_rounds)
  live airborne = if @flown > 0.0 { @scene.upcoming } else { List<Throw>() }
  live served = cue.through(:sentence)

  // The opening shows the town's report, and then the story winds back to the evening before.
  live ledgers = if cue.chapter == :opening { night.morning } else { @scene.books }

  // The verdict leaves only the culprit's shop lit, and the sentence hides its keeper.
  live excused = all_shops.filter(shop => cue.chapter == :verdict and shop != night.culprit)
  live under_pitch: Shop? = if coating(@served) < 0.4 { none } else { night.culprit }

  task follow_window {
    await next_draw()
    loop {
      @ceiling = find_ceiling() else @ceiling
      await Window.wait_for(["resize"])
    }
  }

  <div class="stage own-colours at-{cue.chapter.name}">
    <div class="dawn" style.opacity={cue.daylight()}></div>
    <div class="drizzle"></div>
    <div class="totals" style.--picture-aspect={F64(picture_width) / F64(picture_height)}>
      <Tally
        books={@scene.books}
        feathers={night.record.falls.size}
        shovelfuls={@scene.thrown.size}
      />
    </div>
    <svg
      class="picture"
      viewBox={view_box()}
      preserveAspectRatio="xMidYMax meet"
      role="img"
      aria-label="The roofs of {night.street_name}"
    >
      <LedgerStreet
        trades={night.street}
        ledgers={@ledgers}
        round={@rounds}
        airborne={@airborne}
        flown={@flown}
        unlit={@excused}
        absent={@under_pitch}
      >
        <MotherHolle cue={cue} culprit={night.culprit}/>
        <g class="routes">
          <WeatherMap
            thrown={@scene.thrown}
            books={@scene.books}
            shows_busiest={cue.chapter == :morning}
          />
          <Streaks airborne={@airborne} flown={@flown}/>
        </g>
      </LedgerStreet>
      if @served > 0.0 { <Pitch culprit={night.culprit} served={@served}/> }
      <g class="snow">
        if coating(@served) < 1.0 { <Piles books={@scene.books} airborne={@airborne}/> }
        <Feathers night={night} cue={cue} scene={@scene} flown={@flown}/>
      </g>
      if @served > 0.0 {
        <Convict culprit={night.culprit} trade={night.street[night.culprit]} served={@served}/>
      }
      <Gauge books={@ledgers} cue={cue} culprit={night.culprit} ceiling={@ceiling}/>
    </svg>
  </div>
}

// The top of the stage, in the picture's units. The picture stands on the stage's floor, and the
// window decides how much sky there is above it.
fn find_ceiling() -> F64? {
  (stage, picture) = (try page.rect(".stage"), try page.rect(".picture"))
  scale = min(picture.width / F64(picture_width), picture.height / F64(picture_height))
  if scale > 0.0 { F64(picture_height) - stage.height / scale } else { none }
}
