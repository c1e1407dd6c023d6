// The street as the story and the appeal both show it, with each keeper on their roof and each
// ledger's figure under its door.
import ./books { Books }
import ./cast { Trade }
import ./keepers { Keeper, swing }
import ./record { Shop, Throw, all_shops }
import ./street { Front, Street }

// The keepers swing at the `airborne` shovelfuls, which have `flown` from 0 to 1 of their way. The
// `unlit` shops are dark, the `disarmed` have no shovel, and the `absent` one has no keeper.
pub view LedgerStreet(
  trades: [Trade],
  ledgers: Books,
  round: F64,
  airborne: [Throw] = [],
  flown: F64 = 0.0,
  unlit: [Shop] = [],
  disarmed: [Shop] = [],
  absent: Shop? = none,
  children: view(),
) {
  live leans = all_shops.map(shop => swing(shop, airborne, flown))
  live fronts = all_shops.map(shop => Front {
    trade: trades[shop],
    figure: ledgers.accounts[shop].entered.with_commas(),
    sign_tilt: if trades[shop] == :pawnshop { 35.0 * @leans[shop] } else { 0.0 },
    is_dark: unlit.has(shop),
    is_disarmed: disarmed.has(shop),
  })

  <Street
    fronts={@fronts}
    unit="in the ledger"
    legend="Feathers entered in each shop’s ledger"
    total={ledgers.official_total().with_commas()}
    round={round}
  >
    children()
    view on_roof(shop) {
      if shop != absent {
        <Keeper
          shop={shop}
          trade={trades[shop]}
          lean={@leans[shop]}
          is_disarmed={disarmed.has(shop)}
        />
      }
    }
  </Street>
}
