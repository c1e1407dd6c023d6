// The culprit's comeuppance: a kettle of pitch, and then every feather in the street. The result
// looks a good deal like a hen.
import math { pi }
import ./cast { Trade }
import ./flight { Pose, resting }
import ./keepers { hat }
import ./layout { Arch, Point, roof_y, scatter, shop_x }
import ./record { Shop, shop_count }
import ./script { phase }

// An oval part of the hen, measured from the middle of the culprit's roof.
table Part | centre: Point                 | radii: Point {
  tail     | Point { x: -52.0, y: -104.0 } | Point { x: 15.0, y: 34.0 }
  neck     | Point { x: 34.0, y: -126.0 }  | Point { x: 21.0, y: 34.0 }
  body     | Point { y: -68.0 }            | Point { x: 56.0, y: 44.0 }
}

// Turning by this angle spreads points evenly over a disc, as it does a sunflower's seeds.
const golden_angle = 2.39996

// Mother Holle pours from whichever side has more room. This is 1 for the right, and -1 for the
// left.
fn pouring_side(culprit: Shop) -> F64 {
  if culprit <= shop_count / 2 { 1.0 } else { -1.0 }
}

pub fn pouring_place(culprit: Shop) -> Point {
  Point { x: shop_x(culprit) + 140.0 * pouring_side(culprit), y: 220.0 }
}

// The tail and the neck each get a seventh of the feathers.
fn place_on_hen(feather: Int, feathers: Int) -> Point {
  sevenths = 7.0 * F64(feather) / F64(feathers)
  (part, filled) = if sevenths < 1.0 {
    (Part.tail, sevenths)
  } else if sevenths < 2.0 {
    (Part.neck, sevenths - 1.0)
  } else {
    (Part.body, (sevenths - 2.0) / 5.0)
  }

  angle = F64(feather) * golden_angle
  part.centre
    + Point { x: part.radii.x * angle.cos(), y: part.radii.y * angle.sin() } * filled.sqrt()
}

// A feather on its way from its pile to the culprit. `served` is how far the chapter has played.
pub fn sticking(feather: Int, feathers: Int, start: Point, culprit: Shop, served: F64) -> Pose {
  end = Point { x: shop_x(culprit), y: roof_y } + place_on_hen(feather, feathers)
  delay = 0.5 + 0.25 * scatter(feather, 9)
  share = phase(served, delay, delay + 0.2)
  Pose {
    place: Arch { start, end, rise: 60.0 + 160.0 * scatter(feather, 10) }.at(share),
    degrees: resting(feather, start).degrees + 240.0 * share,
    scale: 1.0 + 0.25 * share + 0.4 * (share * pi).sin(),
  }
}

pub view Pitch(culprit: Shop, served: F64) {
  live tipped = phase(served, 0.15, 0.22) - phase(served, 0.46, 0.54)

  <g class="pitch" transform="translate({shop_x(culprit)} {roof_y})">
    <path
      class="stream"
      d="M0 {-396.0 * (1.0 - phase(served, 0.44, 0.52))} V{-396.0 * (1.0 - phase(served, 0.22, 0.3))}"
    />
    <g
      class="kettle"
      opacity={phase(served, 0.11, 0.15)}
      transform="scale({pouring_side(culprit)} 1) translate(24 -410) rotate({-75.0 * @tipped})"
    >
      <path d="M-23 -20 h46 l-4 7 a24 21 0 1 1 -38 0 Z"/>
    </g>
    <path
      transform="scale(1 {coating(served)})"
      d="M-59 -2 h118 v30 a5 5 0 0 1 -10 0 v-14 q-9 -10 -18 0 v52 a5 5 0 0 1 -10 0 v-50 q-17 -12 -34 0 v18 a5 5 0 0 1 -10 0 v-20 q-13 -10 -26 0 v66 a5 5 0 0 1 -10 0 Z"
    />
    <g transform="scale({coating(served)})">
      for part in Part.all {
        <ellipse
          cx={part.centre.x}
          cy={part.centre.y}
          rx={part.radii.x + 4.0}
          ry={part.radii.y + 4.0}
        />
      }
    </g>
  </g>
}

// How much of the pitch is on the culprit, from 0 to 1.
pub fn coating(served: F64) -> F64 { phase(served, 0.28, 0.46) }

// What can still be seen of the culprit.
pub view Convict(culprit: Shop, trade: Trade, served: F64) {
  <g
    class="convict neon-{culprit}"
    transform="translate({shop_x(culprit)} {roof_y}) scale({coating(served)})"
  >
    <path class="legs" d="M-12 -22 V-2 m-8 0 h20 M14 -22 V-2 m-6 0 h20"/>
    <g transform="translate(38 -66) scale(2.2)">
      <circle class="face" cy="-37" r="7"/>
      <path
        class="scowl"
        d="M-4 -39.5 l3 1 M5 -39.5 l-3 1 M-2 -37 v.5 M3 -37 v.5 M-2 -33 q2.5 -2 5 0"
      />
      <path d={hat(trade)}/>
    </g>
    if served > 0.95 { <text x="20" y="-214">"“Cluck.”"</text> }
  </g>
}
