// The picture that stays on the screen while the story scrolls past it.
import ./night { Night }
import ./record { shop_count }
import ./street { Shopfront, Skyline, TownHall }
import ./words

pub view Stage(night: Night) {
  <svg
    class="picture"
    viewBox="0 0 1000 800"
    preserveAspectRatio="xMidYMax meet"
    role="img"
    aria-label="The roofs of {night.street_name}"
  >
    <Skyline/>
    for shop in 0..shop_count {
      <Shopfront shop={shop} trade={night.street[shop]} figure="0" unit="in the ledger"/>
    }
    <TownHall minutes={words.minutes_after_noon(0.0)} figure="0" unit="in all"/>
  </svg>
}
