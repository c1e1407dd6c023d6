// The flow chart: one glowing arc for each route, as thick as the snow that it has carried.
import ./books { Books }
import ./findings { Route, busiest, routes }
import ./labels { labels_for }
import ./layout { arch_between }
import ./record { Throw }

const feathers_per_unit_of_width = 24.0

// With `shows_busiest`, the busiest routes are labelled and the others fade.
pub view Arcs(thrown: [Throw], books: Books, shows_busiest: Bool) {
  live used = routes(thrown)
  live chosen = if shows_busiest { busiest(@used) } else { List<Route>() }

  for route in @used key (route.from, route.to) {
    <Arc route={route} is_faded={shows_busiest and not @chosen.has(route)}/>
  }

  for label in labels_for(@chosen, books.piles_without([])) key (label.route.from, label.route.to) {
    <text class="load chart-label neon-{label.route.from}" x={label.middle()} y={label.baseline()}>
      {label.text}
    </text>
  }
}

view Arc(route: Route, is_faded: Bool) {
  live arch = arch_between(route.from, route.to)
  live width = F64(route.feathers) / feathers_per_unit_of_width

  <g class="arc neon-{route.from} to-{route.to}" class.faded={is_faded}>
    <path class="halo" d={@arch.path()} stroke-width={(@width + 16.0).to_fixed(2)}/>
    <path class="halo" d={@arch.path()} stroke-width={(@width + 7.0).to_fixed(2)}/>
    <path class="band" d={@arch.path()} stroke-width={@width.to_fixed(2)}/>
    <path class="core" d={@arch.path()}/>
    <path
      class="arrow"
      d={if route.to > route.from { "M-4 -6 L4 0 L-4 6" } else { "M4 -6 L-4 0 L4 6" }}
      transform="translate({@arch.at(0.5).text()})"
    />
  </g>
}

// The streak of light that a shovelful draws behind it.
pub view Streaks(airborne: [Throw], flown: F64) {
  for throw in airborne key throw.from {
    <path
      class="streak neon-{throw.from}"
      d={arch_between(throw.from, throw.to).path()}
      pathLength="1"
      stroke-dasharray="{flown.to_fixed(3)} 1"
    />
  }
}
