// The picture that stays on the screen while the story scrolls past it.
import page
import ./arcs { Arcs, Streaks }
import ./books { Books }
import ./gauge { Gauge }
import ./holle { MotherHolle }
import ./keepers { Keeper, swing }
import ./layout { picture_height, picture_width, view_box }
import ./night { Night }
import ./record { Throw, shop_count }
import ./script { Cue, scene_after }
import ./sentence { Convict, Pitch, coating }
import ./snow { Feathers, Piles }
import ./street { Legend, Shopfront, Skyline, TownHall }
import ./tally { Tally }
import ./words

pub view Stage(night: Night, cue: Cue) {
  var ceiling = 0.0

  live rounds = cue.rounds_played(night)

  // These two are whole numbers, so the books are only replayed when something lands.
  live whole_rounds = @rounds.floor().to_int_clamped()
  live landed = cue.feathers_landed(night)
  live scene = scene_after(night.record, @landed, @whole_rounds)
  live flown = @rounds - F64(@whole_rounds)
  live airborne = if @flown > 0.0 { @scene.upcoming } else { List<Throw>() }
  live served = cue.through(:sentence)

  // The opening shows the town's report, and then the story winds back to the evening before.
  live ledgers = if cue.chapter == :opening { night.morning } else { @scene.books }

  task follow_window {
    await next_draw()
    loop {
      @ceiling = find_ceiling() else @ceiling
      await Window.wait_for(["resize"])
    }
  }

  <div class="stage own-colours at-{cue.chapter.name}">
    <div class="dawn" style.opacity={cue.daylight()}></div>
    <div class="drizzle"></div>
    <div class="totals" style.--picture-aspect={F64(picture_width) / F64(picture_height)}>
      <Tally
        books={@scene.books}
        feathers={night.record.falls.size}
        shovelfuls={@scene.thrown.size}
      />
    </div>
    <svg
      class="picture"
      viewBox={view_box()}
      preserveAspectRatio="xMidYMax meet"
      role="img"
      aria-label="The roofs of {night.street_name}"
    >
      <Skyline/>
      <MotherHolle cue={cue} culprit={night.culprit}/>
      <g class="routes">
        <Arcs thrown={@scene.thrown} books={@scene.books} shows_busiest={cue.chapter == :morning}/>
        <Streaks airborne={@airborne} flown={@flown}/>
      </g>
      <Shops night={night} cue={cue} ledgers={@ledgers} airborne={@airborne} flown={@flown}/>
      <Legend text="Feathers entered in each shop’s ledger"/>
      <TownHall
        minutes={words.minutes_after_noon(@rounds)}
        figure={@ledgers.official_total().with_commas()}
        unit="in all"
      />
      if @served > 0.0 { <Pitch culprit={night.culprit} served={@served}/> }
      <g class="snow">
        if coating(@served) < 1.0 { <Piles books={@scene.books} airborne={@airborne}/> }
        <Feathers night={night} cue={cue} scene={@scene} flown={@flown}/>
      </g>
      if @served > 0.0 {
        <Convict culprit={night.culprit} trade={night.street[night.culprit]} served={@served}/>
      }
      <Gauge books={@ledgers} cue={cue} culprit={night.culprit} ceiling={@ceiling}/>
    </svg>
  </div>
}

// The top of the stage, in the picture's units. The picture stands on the stage's floor, and the
// window decides how much sky there is above it.
fn find_ceiling() -> F64? {
  (stage, picture) = (try page.rect(".stage"), try page.rect(".picture"))
  scale = min(picture.width / F64(picture_width), picture.height / F64(picture_height))
  if scale > 0.0 { F64(picture_height) - stage.height / scale } else { none }
}

view Shops(night: Night, cue: Cue, ledgers: Books, airborne: [Throw], flown: F64) {
  for shop in 0..shop_count {
    trade = night.street[shop]
    lean = swing(shop, airborne, flown)
    if shop != night.culprit or coating(cue.through(:sentence)) < 0.4 {
      <Keeper shop={shop} trade={trade} lean={lean}/>
    }
    <Shopfront
      shop={shop}
      trade={trade}
      figure={ledgers.accounts[shop].entered.with_commas()}
      unit="in the ledger"
      sign_tilt={if trade == :pawnshop { 35.0 * lean } else { 0.0 }}
      is_dark={cue.chapter == :verdict and shop != night.culprit}
    />
  }
}
