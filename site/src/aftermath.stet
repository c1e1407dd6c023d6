// The street on the morning after a retrial.
import ./arcs { Arcs }
import ./findings { routes }
import ./layout { view_box }
import ./ledger_street { LedgerStreet }
import ./night { Night }
import ./record { Shop, all_shops }
import ./retrial { Retrial }
import ./snow { LyingFeathers, Piles }
import ./words { capitalized }

pub view Aftermath(night: Night, taken: [Shop], rerun: Retrial) {
  <div class="aftermath own-colours">
    // This is high enough for the longest arc, and for all of 350 feathers on one roof.
    <svg
      viewBox={view_box(top: 165)}
      preserveAspectRatio="xMidYMax meet"
      role="img"
      aria-label={description(night, taken, rerun)}
    >
      <LedgerStreet
        trades={night.street}
        ledgers={rerun.morning}
        round={F64(night.last_round())}
        disarmed={taken}
      >
        <Arcs routes={routes(rerun.throws)}/>
      </LedgerStreet>
      <Piles books={rerun.morning} airborne={[]}/>
      <LyingFeathers books={rerun.morning}/>
    </svg>
  </div>
}

fn description(night: Night, taken: [Shop], rerun: Retrial) -> Text {
  shops = all_shops.map(shop => {
    account = rerun.morning.accounts[shop]
    lack = if taken.has(shop) { "no {night.street[shop].tool()}, " } else { "" }
    "{capitalized(night.name(shop))} has {lack}{account.pile.size} on the roof and "
      + "{account.entered.with_commas()} in the ledger."
  })

  "{night.street_name} after the retrial. {shops.join(" ")}"
}
