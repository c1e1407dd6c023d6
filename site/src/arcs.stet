// The flow chart: one glowing arc for each route, as thick as the snow that it has carried.
import ./findings { Route }
import ./layout { arch_between }
import ./record { Throw }

const feathers_per_unit_of_width = 24.0

pub view Arcs(routes: [Route], faded: [Route] = []) {
  for route in routes key (route.from, route.to) {
    <Arc route={route} is_faded={faded.has(route)}/>
  }
}

view Arc(route: Route, is_faded: Bool) {
  live arch = arch_between(route.from, route.to)
  live width = F64(route.feathers) / feathers_per_unit_of_width

  <g class="arc neon-{route.from} to-{route.to}" class.faded={is_faded}>
    <path class="halo" d={@arch.path()} stroke-width={(@width + 16.0).to_fixed(2)}/>
    <path class="halo" d={@arch.path()} stroke-width={(@width + 7.0).to_fixed(2)}/>
    <path class="band" d={@arch.path()} stroke-width={@width.to_fixed(2)}/>
    <path class="core" d={@arch.path()}/>
    <path
      class="arrow"
      d={if route.to > route.from { "M-4 -6 L4 0 L-4 6" } else { "M4 -6 L-4 0 L4 6" }}
      transform="translate({@arch.at(0.5).text()})"
    />
  </g>
}

// The streak of light that a shovelful draws behind it.
pub view Streaks(airborne: [Throw], flown: F64) {
  for throw in airborne key throw.from {
    <path
      class="streak neon-{throw.from}"
      d={arch_between(throw.from, throw.to).path()}
      pathLength="1"
      stroke-dasharray="{flown.to_fixed(3)} 1"
    />
  }
}
