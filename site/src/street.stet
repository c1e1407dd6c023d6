// The row of neon shops, with the town hall at its end. All three pictures are built on it.
import icons { Icon }
import ./cast { Trade }
import ./layout { picture_height, roof_y, scatter, shop_x, town_hall_x }
import ./record { Shop, all_shops }
import ./words { minutes_after_noon }

// These are measured down from the roofs. A figure's unit and the legend share one line.
const wall_height = 146.0
const unit_baseline = 199.0

const pavement_y = roof_y + wall_height

// How one shop looks.
pub data Front {
  trade: Trade,
  figure: Text,          // This is painted on the pavement, under the door.
  sign_tilt: F64 = 0.0,  // In degrees.
  is_dark: Bool = false,
  is_disarmed: Bool = false,
}

// `unit` and `legend` say what the shops' figures count, `total` is the town hall's figure, and
// `round` sets its clock. The children are drawn in the sky, between the skyline and the shops.
pub view Street(
  fronts: [Front],
  unit: Str,
  legend: Str,
  total: Str,
  round: F64,
  on_roof: view(Shop),
  children: view(),
) {
  <Skyline/>
  children()
  for shop in all_shops {
    on_roof(shop)
    <Shopfront shop={shop} front={fronts[shop]} unit={unit}/>
  }
  <Legend text={legend}/>
  <TownHall minutes={minutes_after_noon(round)} total={total}/>
}

table emblem(trade: Trade) -> icons.Drawing {
  :baker      => icons.croissant
  :barber     => icons.scissors
  :pawnshop   => icons.gem
  :fishmonger => icons.fish
  :florist    => icons.flower_2
  :optician   => icons.glasses
  :tailor     => icons.shirt
  :locksmith  => icons.key_round
  :chemist    => icons.pill
  :bookseller => icons.book_open
  :undertaker => icons.skull
  :psychic    => icons.eye
}

// The rest of the town, which runs on past both edges of the picture.
view Skyline() {
  <g class="skyline" aria-hidden="true">
    for house in -22..30 {
      top = 400.0 + 140.0 * scatter(house, 1)
      <g transform="translate({house * 76} {top.to_fixed(0)})">
        <path d="M0 30 L39 {(30.0 * scatter(house, 2)).to_fixed(0)} L78 30 V{(740.0 - top).to_fixed(0)} H0 Z"/>
        if scatter(house, 3) < 0.55 {
          <rect x={16 + house.floor_mod(3) * 18} y="46" width="7" height="11"/>
        }
      </g>
    }
    <rect
      class="pavement"
      x="-1700"
      y={pavement_y}
      width="4000"
      height={F64(picture_height) - pavement_y}
    />
  </g>
}

view Shopfront(shop: Shop, front: Front, unit: Str) {
  <g
    class="shop neon-{shop}"
    class.unlit={front.is_dark}
    transform="translate({shop_x(shop)} {roof_y})"
  >
    <rect class="wall" x="-57" width="114" height={wall_height}/>
    <rect class="ledge" x="-59" width="118" height="5" rx="2"/>
    <g class="lights">
      <ellipse class="puddle" cy="152" rx="56" ry="9"/>
      <path class="awning" d="M-52 52 h104 v7 {"a6.5 6 0 0 1 -13 0 ".repeat(8)}Z"/>
      <g transform="scale({if shop % 3 == 1 { -1 } else { 1 }} 1)">
        <rect class="pane" x="-50" y="73" width="66" height="60" rx="3"/>
        <rect class="pane" x="24" y="73" width="26" height="72" rx="3"/>
        <circle class="knob" cx="30" cy="112" r="1.8"/>
        <g class="emblem" transform="translate(-39 81) scale(1.85)">
          <Icon name={emblem(front.trade)}/>
        </g>
      </g>
      <g
        class="sign"
        class.gone={front.is_disarmed and front.trade == :pawnshop}
        transform="rotate({front.sign_tilt.to_fixed(1)} 0 28)"
      >
        <rect x="-53" y="12" width="106" height="32" rx={if shop % 2 == 0 { 6 } else { 16 }}/>
        <text y="35">{front.trade.sign}</text>
      </g>
    </g>
    if front.is_disarmed {
      <g class="seal" transform="translate(0 100) rotate(-7)">
        <rect x="-53" y="-28" width="106" height="56" rx="4"/>
        <text y="-4">"NO"</text>
        <text y="20">{front.trade.tool().upper_ascii()}</text>
      </g>
    }
    <DoorFigure figure={front.figure} unit={unit}/>
  </g>
}

// `minutes` is the time on its clock, counted from noon.
view TownHall(minutes: F64, total: Str) {
  <g class="town-hall" transform="translate({town_hall_x} {roof_y})">
    <rect class="wall" x="-62" width="124" height={wall_height}/>
    <rect class="ledge" x="-64" width="128" height="5" rx="2"/>
    <g class="clock" transform="translate(0 38)">
      <circle r="25"/>
      <path d="M0 0 V-12" transform="rotate({(minutes / 2.0).to_fixed(1)})"/>
      <path d="M0 0 V-20" transform="rotate({(minutes * 6.0).to_fixed(1)})"/>
    </g>
    <text class="plaque" y="86">"TOWN HALL"</text>
    for column in 0..5 {
      <rect class="ledge" x={column * 23 - 51} y="96" width="10" height="50"/>
    }
    <DoorFigure figure={total} unit="in all"/>
  </g>
}

// On a phone there's no room for a unit under each shop's figure, so this line serves them all.
view Legend(text: Str) {
  <text class="legend" x={shop_x(3)} y={roof_y + unit_baseline}>{text}</text>
}

view DoorFigure(figure: Str, unit: Str) {
  <text class="figure" y="181">{figure}</text>
  <text class="unit" y={unit_baseline}>{unit}</text>
}
