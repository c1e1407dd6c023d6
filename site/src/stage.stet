// The picture that stays on the screen while the story scrolls past it.
import ./arcs { Arcs, Streaks }
import ./gauge { Gauge }
import ./holle { MotherHolle }
import ./keepers { Keeper, swing }
import ./night { Night }
import ./record { Throw, shop_count }
import ./script { Cue, scene_after }
import ./snow { Feathers, Piles }
import ./street { Shopfront, Skyline, TownHall }
import ./tally { Tally }
import ./words

pub view Stage(night: Night, cue: Cue) {
  live rounds = cue.rounds_played(night)

  // These two are whole numbers, so the books are only replayed when something lands.
  live whole_rounds = @rounds.floor().to_int_clamped()
  live landed = cue.feathers_landed(night)
  live scene = scene_after(night.record, @landed, @whole_rounds)
  live flown = @rounds - F64(@whole_rounds)
  live airborne = if @flown > 0.0 { @scene.upcoming } else { List<Throw>() }

  // The opening shows the town's report, and then the story winds back to the evening before.
  live is_opening = cue.chapter == :opening
  live ledgers = if @is_opening { night.morning } else { @scene.books }

  <div class="stage at-{cue.chapter.name}">
    <div class="drizzle"></div>
    <div class="totals">
      <Tally
        books={@scene.books}
        feathers={night.record.falls.size}
        shovelfuls={@scene.thrown.size}
      />
    </div>
    <svg
      class="picture"
      viewBox="0 0 1000 800"
      preserveAspectRatio="xMidYMax meet"
      role="img"
      aria-label="The roofs of {night.street_name}"
    >
      <Skyline/>
      <MotherHolle cue={cue}/>
      <g class="routes">
        <Arcs thrown={@scene.thrown} shows_busiest={cue.chapter == :morning}/>
        <Streaks airborne={@airborne} flown={@flown}/>
      </g>
      for shop in 0..shop_count {
        lean = swing(shop, @airborne, @flown)
        <Keeper shop={shop} trade={night.street[shop]} lean={lean}/>
        <Shopfront
          shop={shop}
          trade={night.street[shop]}
          figure={@ledgers.accounts[shop].entered.with_commas()}
          unit="in the ledger"
          sign_tilt={if night.street[shop] == :pawnshop { 35.0 * lean } else { 0.0 }}
        />
      }
      <TownHall
        minutes={words.minutes_after_noon(@rounds)}
        figure={@ledgers.official_total().with_commas()}
        unit="in all"
      />
      <g class="snow">
        <Piles books={@scene.books} airborne={@airborne}/>
        <Feathers night={night} cue={cue} scene={@scene} flown={@flown}/>
      </g>
      <Gauge books={@ledgers} cue={cue}/>
    </svg>
  </div>
}
