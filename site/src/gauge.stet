// The town hall's gauge. Its column is the real snow, with a slice on top for the recounts that
// each shop caused. In the audit, those slices go back to their shops.
import ./books { Books }
import ./depth { depth, feathers_per_foot }
import ./layout { Point, blend, eased, gauge_width, roof_y, shop_x, town_hall_x }
import ./record { Shop, shop_count }
import ./script { Cue, phase }

// The column and its slices are drawn from their middles.
const left_side = -gauge_width / 2.0

// A foot is usually so tall that the column leaves the screen. The audit steps back to see it all.
const usual_foot = 150.0
const audit_foot = 54.0

// The reading's middle stays this far from the column's top and from the screen's.
const reading_margin = 24.0

// A tick's label would touch the reading if their middles were any closer than this.
const tick_clearance = 35.0

// `ceiling` is where the top of the screen is, in the picture's units.
pub view Gauge(books: Books, cue: Cue, culprit: Shop, ceiling: F64) {
  live stepped_back = eased(phase(cue.through(:audit), 0.0, 0.25)) - settled(cue)
  live foot = usual_foot + (audit_foot - usual_foot) * @stepped_back
  live per_feather = @foot / F64(feathers_per_foot)
  live remaining = books.official_total() - handed_back(books, cue)
  live real_height = F64(books.real_total()) * @per_feather
  live top = roof_y - F64(@remaining) * @per_feather

  // The reading rides on top of the column for as long as it can, and then points after it.
  live reading_y = max(@top - reading_margin, ceiling + reading_margin)

  <g class="gauge" transform="translate({town_hall_x} {roof_y})">
    <rect class="tube" x={left_side} y={-9.2 * @foot} width={gauge_width} height={9.2 * @foot}/>
    for feet in 1..=9 {
      if (roof_y - F64(feet) * @foot - @reading_y).abs() < tick_clearance { continue }
      <text class="tick" x={left_side} y={-F64(feet) * @foot}>"{feet} ft –"</text>
    }
    <rect
      class="real"
      x={left_side}
      y={-@real_height}
      width={gauge_width}
      height={@real_height.to_fixed(1)}
    />
  </g>
  for shop in 0..shop_count {
    <g class.excused={cue.chapter == :verdict and shop != culprit}>
      <Slice books={books} shop={shop} cue={cue} per_feather={@per_feather}/>
    </g>
  }
  if @remaining > 0 {
    <Reading feathers={@remaining} y={@reading_y} points_up={@top < ceiling}/>
  }
}

view Reading(feathers: Int, y: F64, points_up: Bool) {
  <g class="reading" transform="translate({town_hall_x} {y.to_fixed(1)})">
    <rect x="-72" y="-18" width="144" height="36" rx="18"/>
    <text y="8">
      if points_up { "↑ " } {depth(feathers)}
    </text>
  </g>
}

view Slice(books: Books, shop: Shop, cue: Cue, per_feather: F64) {
  live recounts = books.accounts[shop].thrown
  live height = F64(@recounts) * per_feather
  live below = books.real_total() + books.accounts[..shop].sum(account => account.thrown)
  live bottom = roof_y - F64(@below) * per_feather * (1.0 - settled(cue))
  live base = blend(
    Point { x: town_hall_x, y: @bottom },
    Point { x: shop_x(shop), y: @bottom },
    eased(slid(shop, cue)),
  )

  <g
    class="slice neon-{shop}"
    transform="translate({@base.text()})"
    opacity={1.0 - phase(cue.through(:sentence), 0.0, 0.1)}
  >
    <rect
      class="share"
      x={left_side}
      y={-@height}
      width={gauge_width}
      height={@height.to_fixed(1)}
    />
    if slid(shop, cue) == 1.0 {
      <text class="chart-label" y={-@height - 10.0}>"+{@recounts.with_commas()}"</text>
    }
  </g>
}

// How far a shop's slice has slid toward it. They go one at a time, starting from the top.
fn slid(shop: Shop, cue: Cue) -> F64 {
  turn = F64(shop_count - 1 - shop)
  phase(phase(cue.through(:audit), 0.3, 1.0) * F64(shop_count), turn, turn + 1.0)
}

// How far the slices have sunk onto the roofs, where the verdict compares them.
fn settled(cue: Cue) -> F64 { eased(phase(cue.through(:verdict), 0.0, 0.4)) }

fn handed_back(books: Books, cue: Cue) -> Int {
  var total = 0
  for shop in 0..shop_count {
    if slid(shop, cue) > 0.5 { total += books.accounts[shop].thrown }
  }

  total
}
