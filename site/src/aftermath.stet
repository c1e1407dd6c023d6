// The street on the morning after a retrial.
import ./arcs { Arcs }
import ./keepers { Keeper }
import ./layout { view_box }
import ./night { Night }
import ./record { Shop, all_shops }
import ./retrial { Retrial }
import ./snow { LyingFeathers, Piles }
import ./street { Legend, Shopfront, Skyline, TownHall }
import ./words { capitalized, minutes_after_noon }

pub view Aftermath(night: Night, taken: [Shop], rerun: Retrial) {
  <div class="aftermath own-colours">
    // This is high enough for the longest arc, and for all of 350 feathers on one roof.
    <svg
      viewBox={view_box(top: 165)}
      preserveAspectRatio="xMidYMax meet"
      role="img"
      aria-label={description(night, taken, rerun)}
    >
      <Skyline/>
      <Arcs thrown={rerun.throws} books={rerun.morning} shows_busiest={false}/>
      for shop in all_shops {
        trade = night.street[shop]
        <Keeper shop={shop} trade={trade} lean={0.0} is_disarmed={taken.has(shop)}/>
        <Shopfront
          shop={shop}
          trade={trade}
          figure={rerun.morning.accounts[shop].entered.with_commas()}
          unit="in the ledger"
          is_disarmed={taken.has(shop)}
        />
      }
      <Legend text="Feathers entered in each shop’s ledger"/>
      <TownHall
        minutes={minutes_after_noon(F64(night.last_round()))}
        figure={rerun.morning.official_total().with_commas()}
        unit="in all"
      />
      <Piles books={rerun.morning} airborne={[]}/>
      <LyingFeathers books={rerun.morning}/>
    </svg>
  </div>
}

fn description(night: Night, taken: [Shop], rerun: Retrial) -> Text {
  shops = all_shops.map(shop => {
    account = rerun.morning.accounts[shop]
    lack = if taken.has(shop) { "no {night.street[shop].tool()}, " } else { "" }
    "{capitalized(night.name(shop))} has {lack}{account.pile.size} on the roof and "
      + "{account.entered.with_commas()} in the ledger."
  })

  "{night.street_name} after the retrial. {shops.join(" ")}"
}
