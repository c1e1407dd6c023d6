// A replay of one feather's night, which draws an arc for each of its flights.
import ./books { Arrival }
import ./diary { Entry }
import ./layout { Arch, Point, arch_between, pile_x, roof_y, view_box }
import ./night { Night }
import ./record { all_shops }
import ./script { phase }
import ./snow { feather_outline }
import ./street { Front, Street }

// `played` counts flights, so at 2.5 the feather is halfway through its third.
pub view Trace(night: Night, trail: [Arrival], entries: [Entry], played: F64) {
  live stop = played.floor().to_int_clamped()
  live fronts = all_shops.map(shop => {
    visits = trail[..@stop + 1].count(arrival => arrival.shop == shop)
    Front { trade: night.street[shop], figure: "{visits}×", is_dark: visits == 0 }
  })

  <div class="trace own-colours">
    <p class="now"><time>{entries[@stop].time}</time>" {entries[@stop].text}"</p>
    <svg
      viewBox={view_box(top: 310)}
      preserveAspectRatio="xMidYMax meet"
      role="img"
      aria-label="The feather’s flights"
    >
      <Street
        fronts={@fronts}
        unit="counted here"
        legend="Times that each shop counted this feather"
        total="{@stop + 1}×"
        round={F64(trail[@stop].round)}
      >
        for flight in 0..played.ceil().to_int_clamped() {
          drawn = phase(played, F64(flight), F64(flight + 1))
          <path
            class="leg neon-{trail[flight].shop}"
            d={leg(trail, flight).path()}
            pathLength="1"
            stroke-dasharray="{drawn.to_fixed(3)} 1"
          />
        }
      </Street>
      <path
        class="traveller"
        d={feather_outline}
        transform="translate({place(trail, played).text()}) rotate({(360.0 * played - 15.0).to_fixed(0)}) scale(3.4)"
      />
    </svg>
  </div>
}

fn perch(arrival: Arrival) -> Point { Point { x: pile_x(arrival.shop), y: roof_y - 10.0 } }

// Each repeat of a route flies a little higher, so that every flight can be seen.
fn leg(trail: [Arrival], flight: Int) -> Arch {
  (from, to) = (trail[flight], trail[flight + 1])
  var rise = 0.48 * arch_between(from.shop, to.shop).rise
  for earlier in 0..flight {
    if trail[earlier].shop == from.shop and trail[earlier + 1].shop == to.shop { rise += 5.0 }
  }

  Arch { start: perch(from), end: perch(to), rise }
}

fn place(trail: [Arrival], played: F64) -> Point {
  flight = played.floor().to_int_clamped()
  if flight == trail.size - 1 { return perch(trail[flight]) }
  leg(trail, flight).at(played - F64(flight))
}
