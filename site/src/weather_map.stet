// The story's flow chart, which builds up all night and is read as a weather map in the morning.
import ./arcs { Arcs }
import ./books { Books }
import ./findings { Route, busiest, routes }
import ./labels { labels_for }
import ./record { Throw }

// With `shows_busiest`, the busiest routes are labelled and the others fade. The same arcs are
// drawn either way, which lets them fade gradually.
pub view WeatherMap(thrown: [Throw], books: Books, shows_busiest: Bool) {
  live used = routes(thrown)
  live lit = if shows_busiest { busiest(@used) } else { List<Route>() }
  live faded = @used.filter(route => shows_busiest and not @lit.has(route))

  <Arcs routes={@used} faded={@faded}/>
  for label in labels_for(@lit, books.piles_without([])) key (label.route.from, label.route.to) {
    <text class="load chart-label neon-{label.route.from}" x={label.middle()} y={label.baseline()}>
      {label.text}
    </text>
  }
}
